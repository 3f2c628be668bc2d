  0:00.000  office  saves office#1 (5C from revision 0: dee=absent)
  0:00.000  office  sends office#1 (5C from revision 0: dee=absent)
  0:00.000  office  saves office#2 (4B from revision 0: ada=present)
  0:00.000  office  sends office#2 (4B from revision 0: ada=present)
  0:00.020  record  gets office#1 (5C from revision 0: dee=absent)
  0:00.020  record  saves office#1 accepted as revision 1: dee=absent
  0:00.020  record  tells office: office#1 accepted as revision 1
  0:00.020  record  gets office#2 (4B from revision 0: ada=present)
  0:00.020  record  saves office#2 accepted as revision 1: ada=present
  0:00.020  record  tells office: office#2 accepted as revision 1
  0:00.040  office  gets office#1 accepted as revision 1
  0:00.040  office  learns office#1 accepted as revision 1: dee=absent
  0:00.040  office  gets office#2 accepted as revision 1
  0:00.040  office  learns office#2 accepted as revision 1: ada=present
  0:01.000  room    saves room#1 (5C from revision 0: dee=present eve=present)
  0:01.000  room    sends room#1 (5C from revision 0: dee=present eve=present)
  0:01.000  room    saves room#2 (4B from revision 0: ada=absent ben=absent cy=present)
  0:01.000  room    sends room#2 (4B from revision 0: ada=absent ben=absent cy=present)
  0:01.000  nurse   saves nurse#1 (5C from revision 0: flo=absent)
  0:01.000  nurse   sends nurse#1 (5C from revision 0: flo=absent)
  0:01.000  nurse   saves nurse#2 (4B from revision 0: ada=absent)
  0:01.000  nurse   sends nurse#2 (4B from revision 0: ada=absent)
  0:01.020  record  gets room#1 (5C from revision 0: dee=present eve=present)
  0:01.020  record  saves room#1 in conflict with revision 1: dee=absent
  0:01.020  record  tells room: room#1 in conflict with revision 1
  0:01.020  record  gets room#2 (4B from revision 0: ada=absent ben=absent cy=present)
  0:01.020  record  saves room#2 in conflict with revision 1: ada=present
  0:01.020  record  tells room: room#2 in conflict with revision 1
  0:01.020  record  gets nurse#1 (5C from revision 0: flo=absent)
  0:01.020  record  saves nurse#1 in conflict with revision 1: dee=absent
  0:01.020  record  tells nurse: nurse#1 in conflict with revision 1
  0:01.020  record  gets nurse#2 (4B from revision 0: ada=absent)
  0:01.020  record  saves nurse#2 in conflict with revision 1: ada=present
  0:01.020  record  tells nurse: nurse#2 in conflict with revision 1
  0:01.040  room    gets room#1 in conflict with revision 1
  0:01.040  room    learns room#1 in conflict with revision 1: dee=absent
  0:01.040  room    gets room#2 in conflict with revision 1
  0:01.040  room    learns room#2 in conflict with revision 1: ada=present
  0:01.040  nurse   gets nurse#1 in conflict with revision 1
  0:01.040  nurse   learns nurse#1 in conflict with revision 1: dee=absent
  0:01.040  nurse   gets nurse#2 in conflict with revision 1
  0:01.040  nurse   learns nurse#2 in conflict with revision 1: ada=present
  0:02.000  office  saves office#3 (4B from revision 1: ben=present)
  0:02.000  office  sends office#3 (4B from revision 1: ben=present)
  0:02.020  record  gets office#3 (4B from revision 1: ben=present)
  0:02.020  record  saves office#3 accepted as revision 2: ada=present ben=present
  0:02.020  record  tells office: office#3 accepted as revision 2
  0:02.040  office  gets office#3 accepted as revision 2
  0:02.040  office  learns office#3 accepted as revision 2: ada=present ben=present

The official record:
  4B at revision 2: ada=present ben=present
  5C at revision 1: dee=absent
Still to resolve:
  nurse 5C: flo=absent
  room 4B: cy=present
  room 5C: eve=present
Lost to somebody else's mark:
  nurse 4B: ada=absent
  room 4B: ada=absent ben=absent
  room 5C: dee=present
Every rule held.
