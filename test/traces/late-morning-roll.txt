  0:00.000  room    goes offline for 10s
  0:00.000  room    saves room#1 (4B from revision 0: ada=absent ben=present)
  0:00.000  room    sends room#1 (4B from revision 0: ada=absent ben=present) [lost]
  0:01.000  room    sends room#1 (4B from revision 0: ada=absent ben=present) [lost]
  0:03.000  room    sends room#1 (4B from revision 0: ada=absent ben=present) [lost]
  0:05.000  office  saves office#1 (4B from revision 0: ada=present)
  0:05.000  office  sends office#1 (4B from revision 0: ada=present)
  0:05.020  record  gets office#1 (4B from revision 0: ada=present)
  0:05.020  record  saves office#1 accepted as revision 1: ada=present
  0:05.020  record  tells office: office#1 accepted as revision 1
  0:05.040  office  gets office#1 accepted as revision 1
  0:05.040  office  learns office#1 accepted as revision 1: ada=present
  0:07.000  room    sends room#1 (4B from revision 0: ada=absent ben=present) [lost]
  0:15.000  room    sends room#1 (4B from revision 0: ada=absent ben=present)
  0:15.020  record  gets room#1 (4B from revision 0: ada=absent ben=present)
  0:15.020  record  saves room#1 in conflict with revision 1: ada=present
  0:15.020  record  tells room: room#1 in conflict with revision 1
  0:15.040  room    gets room#1 in conflict with revision 1
  0:15.040  room    learns room#1 in conflict with revision 1: ada=present
  0:20.000  room    saves room#2 (4B from revision 1: ben=present)
  0:20.000  room    sends room#2 (4B from revision 1: ben=present)
  0:20.020  record  gets room#2 (4B from revision 1: ben=present)
  0:20.020  record  saves room#2 accepted as revision 2: ada=present ben=present
  0:20.020  record  tells room: room#2 accepted as revision 2
  0:20.040  room    gets room#2 accepted as revision 2
  0:20.040  room    learns room#2 accepted as revision 2: ada=present ben=present

The official record:
  4B at revision 2: ada=present ben=present
Lost to somebody else's mark:
  room 4B: ada=absent
Every rule held.
