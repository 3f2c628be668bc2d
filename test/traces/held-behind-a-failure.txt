  0:00.000  room    ignores its rules for one message
  0:00.000  room    sends room#2 (5C from revision 0: dee=absent)
  0:00.020  record  gets room#2 (5C from revision 0: dee=absent)
  0:00.020  record  saves room#2 accepted as revision 1: dee=absent
  0:00.020  record  tells room: room#2 accepted as revision 1
  0:00.040  room    gets room#2 accepted as revision 1
  0:01.000  room    saves room#1 (4B from revision 0: ada=absent)
  0:01.000  room    sends room#1 (4B from revision 0: ada=absent)
  0:01.000  room    holds room#2 (4B: ben=present) behind room#1
  0:01.000  room    holds room#3 (4B: ada=present) behind room#2
  0:01.020  record  gets room#1 (4B from revision 0: ada=absent)
  0:01.020  record  saves room#1 accepted as revision 1: ada=absent
  0:01.020  record  tells room: room#1 accepted as revision 1
  0:01.040  room    gets room#1 accepted as revision 1
  0:01.040  room    learns room#1 accepted as revision 1: ada=absent
  0:01.040  room    sends room#2 (4B from revision 1: ben=present)
  0:01.060  record  gets room#2 (4B from revision 1: ben=present)
  0:01.060  record  tells room: room#2 failed, since its key was used for other contents
  0:01.080  room    gets room#2 failed, since its key was used for other contents
  0:01.080  room    learns room#2 failed, since its key was used for other contents
  0:01.080  room    sends room#3 (4B from revision 1: ada=present)
  0:01.100  record  gets room#3 (4B from revision 1: ada=present)
  0:01.100  record  saves room#3 accepted as revision 2: ada=present
  0:01.100  record  tells room: room#3 accepted as revision 2
  0:01.120  room    gets room#3 accepted as revision 2
  0:01.120  room    learns room#3 accepted as revision 2: ada=present

The official record:
  4B at revision 2: ada=present
  5C at revision 1: dee=absent
Still to resolve:
  room 4B: ben=present
Every rule held.
