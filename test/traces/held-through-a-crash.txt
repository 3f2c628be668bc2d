  0:00.000  room    saves room#1 (4B from revision 0: ada=absent ben=absent)
  0:00.000  room    sends room#1 (4B from revision 0: ada=absent ben=absent)
  0:00.000  room    holds room#2 (4B: ada=present) behind room#1
  0:00.000  room    saves room#3 (5C from revision 0: dee=present)
  0:00.000  room    sends room#3 (5C from revision 0: dee=present) [lost]
  0:00.000  room    holds room#4 (4B: ben=present) behind room#2
  0:00.020  record  gets room#1 (4B from revision 0: ada=absent ben=absent)
  0:00.020  record  saves room#1 accepted as revision 1: ada=absent ben=absent
  0:00.020  record  tells room: room#1 accepted as revision 1
  0:00.040  room    gets room#1 accepted as revision 1
  0:00.040  room    learns room#1 accepted as revision 1: ada=absent ben=absent
  0:00.040  room    crashes just after saving
  0:02.040  room    restarts
  0:02.040  room    sends room#2 (4B from revision 1: ada=present)
  0:02.040  room    sends room#3 (5C from revision 0: dee=present)
  0:02.060  record  gets room#2 (4B from revision 1: ada=present)
  0:02.060  record  saves room#2 accepted as revision 2: ada=present ben=absent
  0:02.060  record  tells room: room#2 accepted as revision 2
  0:02.060  record  gets room#3 (5C from revision 0: dee=present)
  0:02.060  record  saves room#3 accepted as revision 1: dee=present
  0:02.060  record  tells room: room#3 accepted as revision 1
  0:02.080  room    gets room#2 accepted as revision 2
  0:02.080  room    learns room#2 accepted as revision 2: ada=present ben=absent
  0:02.080  room    sends room#4 (4B from revision 2: ben=present)
  0:02.080  room    gets room#3 accepted as revision 1
  0:02.080  room    learns room#3 accepted as revision 1: dee=present
  0:02.100  record  gets room#4 (4B from revision 2: ben=present)
  0:02.100  record  saves room#4 accepted as revision 3: ada=present ben=present
  0:02.100  record  tells room: room#4 accepted as revision 3
  0:02.120  room    gets room#4 accepted as revision 3
  0:02.120  room    learns room#4 accepted as revision 3: ada=present ben=present

The official record:
  4B at revision 3: ada=present ben=present
  5C at revision 1: dee=present
Every rule held.
