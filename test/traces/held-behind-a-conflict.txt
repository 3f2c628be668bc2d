  0:00.000  office  saves office#1 (4B from revision 0: ada=present)
  0:00.000  office  sends office#1 (4B from revision 0: ada=present)
  0:00.020  record  gets office#1 (4B from revision 0: ada=present)
  0:00.020  record  saves office#1 accepted as revision 1: ada=present
  0:00.020  record  tells office: office#1 accepted as revision 1
  0:00.040  office  gets office#1 accepted as revision 1
  0:00.040  office  learns office#1 accepted as revision 1: ada=present
  0:01.000  room    saves room#1 (4B from revision 0: ben=present)
  0:01.000  room    sends room#1 (4B from revision 0: ben=present)
  0:01.000  room    holds room#2 (4B: ada=absent) behind room#1
  0:01.020  record  gets room#1 (4B from revision 0: ben=present)
  0:01.020  record  saves room#1 in conflict with revision 1: ada=present
  0:01.020  record  tells room: room#1 in conflict with revision 1
  0:01.040  room    gets room#1 in conflict with revision 1
  0:01.040  room    learns room#1 in conflict with revision 1: ada=present
  0:01.040  room    sends room#2 (4B from revision 0: ada=absent)
  0:01.060  record  gets room#2 (4B from revision 0: ada=absent)
  0:01.060  record  saves room#2 in conflict with revision 1: ada=present
  0:01.060  record  tells room: room#2 in conflict with revision 1
  0:01.080  room    gets room#2 in conflict with revision 1
  0:01.080  room    learns room#2 in conflict with revision 1: ada=present

The official record:
  4B at revision 1: ada=present
Still to resolve:
  room 4B: ben=present
Lost to somebody else's mark:
  room 4B: ada=absent
Every rule held.
