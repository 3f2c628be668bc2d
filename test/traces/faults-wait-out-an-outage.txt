  0:00.000  room    goes offline for 60s
  0:00.000  room    saves room#1 (4B from revision 0: ada=absent)
  0:00.000  room    sends room#1 (4B from revision 0: ada=absent) [lost]
  0:01.000  room    sends room#1 (4B from revision 0: ada=absent) [lost]
  0:03.000  room    sends room#1 (4B from revision 0: ada=absent) [lost]
  0:07.000  room    sends room#1 (4B from revision 0: ada=absent) [lost]
  0:15.000  room    sends room#1 (4B from revision 0: ada=absent) [lost]
  0:31.000  room    sends room#1 (4B from revision 0: ada=absent) [lost]
  1:01.000  room    sends room#1 (4B from revision 0: ada=absent) [lost]
  1:31.000  room    sends room#1 (4B from revision 0: ada=absent)
  1:31.020  record  gets room#1 (4B from revision 0: ada=absent)
  1:31.020  record  crashes before it can save
  1:31.020  record  restarts
  2:01.000  room    sends room#1 (4B from revision 0: ada=absent)
  2:01.020  record  gets room#1 (4B from revision 0: ada=absent)
  2:01.020  record  saves room#1 accepted as revision 1: ada=absent
  2:01.020  record  tells room: room#1 accepted as revision 1
  2:01.040  room    gets room#1 accepted as revision 1
  2:01.040  room    learns room#1 accepted as revision 1: ada=absent

The official record:
  4B at revision 1: ada=absent
Every rule held.
