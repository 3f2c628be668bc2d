  0:00.000  room    saves room#1 (4B from revision 0: ada=absent)
  0:00.000  room    sends room#1 (4B from revision 0: ada=absent)
  0:00.000  room    holds room#2 (4B: ada=present) behind room#1
  0:00.000  room    holds room#3 (4B: ada=absent) behind room#2
  0:00.000  room    has already saved that as room#3
  0:00.020  record  gets room#1 (4B from revision 0: ada=absent)
  0:00.020  record  saves room#1 accepted as revision 1: ada=absent
  0:00.020  record  tells room: room#1 accepted as revision 1
  0:00.040  room    gets room#1 accepted as revision 1
  0:00.040  room    learns room#1 accepted as revision 1: ada=absent
  0:00.040  room    sends room#2 (4B from revision 1: ada=present)
  0:00.060  record  gets room#2 (4B from revision 1: ada=present)
  0:00.060  record  saves room#2 accepted as revision 2: ada=present
  0:00.060  record  tells room: room#2 accepted as revision 2
  0:00.080  room    gets room#2 accepted as revision 2
  0:00.080  room    learns room#2 accepted as revision 2: ada=present
  0:00.080  room    sends room#3 (4B from revision 2: ada=absent)
  0:00.100  record  gets room#3 (4B from revision 2: ada=absent)
  0:00.100  record  saves room#3 accepted as revision 3: ada=absent
  0:00.100  record  tells room: room#3 accepted as revision 3
  0:00.120  room    gets room#3 accepted as revision 3
  0:00.120  room    learns room#3 accepted as revision 3: ada=absent

The official record:
  4B at revision 3: ada=absent
Every rule held.
