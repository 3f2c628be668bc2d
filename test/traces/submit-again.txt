  0:00.000  room    saves room#1 (4B from revision 0: ada=absent ben=present)
  0:00.000  room    sends room#1 (4B from revision 0: ada=absent ben=present) [lost]
  0:00.500  room    has already saved that as room#1
  0:00.500  room    has already saved that as room#1
  0:01.000  room    sends room#1 (4B from revision 0: ada=absent ben=present)
  0:01.020  record  gets room#1 (4B from revision 0: ada=absent ben=present)
  0:01.020  record  saves room#1 accepted as revision 1: ada=absent ben=present
  0:01.020  record  tells room: room#1 accepted as revision 1
  0:01.040  room    gets room#1 accepted as revision 1
  0:01.040  room    learns room#1 accepted as revision 1: ada=absent ben=present
  0:02.500  room    saves room#2 (4B from revision 1: cy=present)
  0:02.500  room    sends room#2 (4B from revision 1: cy=present)
  0:02.520  record  gets room#2 (4B from revision 1: cy=present)
  0:02.520  record  saves room#2 accepted as revision 2: ada=absent ben=present cy=present
  0:02.520  record  tells room: room#2 accepted as revision 2
  0:02.540  room    gets room#2 accepted as revision 2
  0:02.540  room    learns room#2 accepted as revision 2: ada=absent ben=present cy=present

The official record:
  4B at revision 2: ada=absent ben=present cy=present
Every rule held.
