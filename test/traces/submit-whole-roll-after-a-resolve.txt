  0:00.000  office  saves office#1 (4B from revision 0: ada=present)
  0:00.000  office  sends office#1 (4B from revision 0: ada=present)
  0:00.020  record  gets office#1 (4B from revision 0: ada=present)
  0:00.020  record  saves office#1 accepted as revision 1: ada=present
  0:00.020  record  tells office: office#1 accepted as revision 1
  0:00.040  office  gets office#1 accepted as revision 1
  0:00.040  office  learns office#1 accepted as revision 1: ada=present
  0:01.000  room    saves room#1 (4B from revision 0: ada=absent ben=present)
  0:01.000  room    sends room#1 (4B from revision 0: ada=absent ben=present)
  0:01.020  record  gets room#1 (4B from revision 0: ada=absent ben=present)
  0:01.020  record  saves room#1 in conflict with revision 1: ada=present
  0:01.020  record  tells room: room#1 in conflict with revision 1
  0:01.040  room    gets room#1 in conflict with revision 1
  0:01.040  room    learns room#1 in conflict with revision 1: ada=present
  0:02.000  room    resolves room#1, leaving out ada=absent
  0:02.000  room    saves room#2 (4B from revision 1: ben=present)
  0:02.000  room    sends room#2 (4B from revision 1: ben=present)
  0:02.020  record  gets room#2 (4B from revision 1: ben=present)
  0:02.020  record  saves room#2 accepted as revision 2: ada=present ben=present
  0:02.020  record  tells room: room#2 accepted as revision 2 [lost]
  0:02.500  room    holds room#3 (4B: ada=absent ben=present) behind room#2
  0:03.000  room    sends room#2 (4B from revision 1: ben=present)
  0:03.020  record  gets room#2 (4B from revision 1: ben=present)
  0:03.020  record  tells room: room#2 accepted as revision 2
  0:03.040  room    gets room#2 accepted as revision 2
  0:03.040  room    learns room#2 accepted as revision 2: ada=present ben=present
  0:03.040  room    sends room#3 (4B from revision 2: ada=absent ben=present)
  0:03.060  record  gets room#3 (4B from revision 2: ada=absent ben=present)
  0:03.060  record  saves room#3 accepted as revision 3: ada=absent ben=present
  0:03.060  record  tells room: room#3 accepted as revision 3
  0:03.080  room    gets room#3 accepted as revision 3
  0:03.080  room    learns room#3 accepted as revision 3: ada=absent ben=present

The official record:
  4B at revision 3: ada=absent ben=present
Every rule held.
