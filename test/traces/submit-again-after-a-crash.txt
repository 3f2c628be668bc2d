  0:00.000  room    saves room#1 (4B from revision 0: ada=absent)
  0:00.000  room    crashes just after saving
  0:00.000  room    is down, so a step of the script is skipped
  0:01.000  room    restarts
  0:01.000  room    sends room#1 (4B from revision 0: ada=absent)
  0:01.000  room    has already saved that as room#1
  0:01.020  record  gets room#1 (4B from revision 0: ada=absent)
  0:01.020  record  saves room#1 accepted as revision 1: ada=absent
  0:01.020  record  tells room: room#1 accepted as revision 1
  0:01.040  room    gets room#1 accepted as revision 1
  0:01.040  room    crashes before it can save
  0:02.040  room    restarts
  0:02.040  room    sends room#1 (4B from revision 0: ada=absent)
  0:02.060  record  gets room#1 (4B from revision 0: ada=absent)
  0:02.060  record  tells room: room#1 accepted as revision 1
  0:02.080  room    gets room#1 accepted as revision 1
  0:02.080  room    learns room#1 accepted as revision 1: ada=absent

The official record:
  4B at revision 1: ada=absent
Every rule held.
