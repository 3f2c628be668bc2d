  0:00.000  office  saves office#1 (4B from revision 0: ada=present)
  0:00.000  office  sends office#1 (4B from revision 0: ada=present)
  0:00.020  record  gets office#1 (4B from revision 0: ada=present)
  0:00.020  record  saves office#1 accepted as revision 1: ada=present
  0:00.020  record  tells office: office#1 accepted as revision 1
  0:00.040  office  gets office#1 accepted as revision 1
  0:00.040  office  learns office#1 accepted as revision 1: ada=present
  0:01.000  room    saves room#1 (4B from revision 0: ben=absent cy=absent dee=present)
  0:01.000  room    sends room#1 (4B from revision 0: ben=absent cy=absent dee=present)
  0:01.020  record  gets room#1 (4B from revision 0: ben=absent cy=absent dee=present)
  0:01.020  record  saves room#1 in conflict with revision 1: ada=present
  0:01.020  record  tells room: room#1 in conflict with revision 1
  0:01.040  room    gets room#1 in conflict with revision 1
  0:01.040  room    learns room#1 in conflict with revision 1: ada=present
  0:02.000  room    saves room#2 (4B from revision 1: ben=present)
  0:02.000  room    sends room#2 (4B from revision 1: ben=present) [lost]
  0:02.000  room    holds room#3 (4B: cy=present) behind room#2
  0:02.000  room    resolves room#1, leaving out ben=absent cy=absent
  0:02.000  room    holds room#4 (4B: dee=present) behind room#3
  0:03.000  room    sends room#2 (4B from revision 1: ben=present)
  0:03.020  record  gets room#2 (4B from revision 1: ben=present)
  0:03.020  record  saves room#2 accepted as revision 2: ada=present ben=present
  0:03.020  record  tells room: room#2 accepted as revision 2
  0:03.040  room    gets room#2 accepted as revision 2
  0:03.040  room    learns room#2 accepted as revision 2: ada=present ben=present
  0:03.040  room    sends room#3 (4B from revision 2: cy=present)
  0:03.060  record  gets room#3 (4B from revision 2: cy=present)
  0:03.060  record  saves room#3 accepted as revision 3: ada=present ben=present cy=present
  0:03.060  record  tells room: room#3 accepted as revision 3
  0:03.080  room    gets room#3 accepted as revision 3
  0:03.080  room    learns room#3 accepted as revision 3: ada=present ben=present cy=present
  0:03.080  room    sends room#4 (4B from revision 3: dee=present)
  0:03.100  record  gets room#4 (4B from revision 3: dee=present)
  0:03.100  record  saves room#4 accepted as revision 4: ada=present ben=present cy=present dee=present
  0:03.100  record  tells room: room#4 accepted as revision 4
  0:03.120  room    gets room#4 accepted as revision 4
  0:03.120  room    learns room#4 accepted as revision 4: ada=present ben=present cy=present dee=present

The official record:
  4B at revision 4: ada=present ben=present cy=present dee=present
Every rule held.
