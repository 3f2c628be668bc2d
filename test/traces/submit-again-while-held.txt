  0:00.000  room    saves room#1 (4B from revision 0: ada=absent)
  0:00.000  room    sends room#1 (4B from revision 0: ada=absent)
  0:00.000  room    holds room#2 (4B: ben=present) behind room#1
  0:00.000  room    has already saved that as room#2
  0:00.000  room    has already saved that as room#1
  0:00.020  record  gets room#1 (4B from revision 0: ada=absent)
  0:00.020  record  saves room#1 accepted as revision 1: ada=absent
  0:00.020  record  tells room: room#1 accepted as revision 1
  0:00.040  room    gets room#1 accepted as revision 1
  0:00.040  room    learns room#1 accepted as revision 1: ada=absent
  0:00.040  room    sends room#2 (4B from revision 1: ben=present)
  0:00.050  room    has already saved that as room#2
  0:00.060  record  gets room#2 (4B from revision 1: ben=present)
  0:00.060  record  saves room#2 accepted as revision 2: ada=absent ben=present
  0:00.060  record  tells room: room#2 accepted as revision 2
  0:00.080  room    gets room#2 accepted as revision 2
  0:00.080  room    learns room#2 accepted as revision 2: ada=absent ben=present

The official record:
  4B at revision 2: ada=absent ben=present
Every rule held.
