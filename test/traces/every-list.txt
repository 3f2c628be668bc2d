  0:00.000  office  saves office#1 (5C from revision 0: eve=present)
  0:00.000  office  sends office#1 (5C from revision 0: eve=present)
  0:00.000  office  saves office#2 (4B from revision 0: ada=present ben=present cy=present)
  0:00.000  office  sends office#2 (4B from revision 0: ada=present ben=present cy=present)
  0:00.020  record  gets office#1 (5C from revision 0: eve=present)
  0:00.020  record  saves office#1 accepted as revision 1: eve=present
  0:00.020  record  tells office: office#1 accepted as revision 1
  0:00.020  record  gets office#2 (4B from revision 0: ada=present ben=present cy=present)
  0:00.020  record  saves office#2 accepted as revision 1: ada=present ben=present cy=present
  0:00.020  record  tells office: office#2 accepted as revision 1
  0:00.040  office  gets office#1 accepted as revision 1
  0:00.040  office  learns office#1 accepted as revision 1: eve=present
  0:00.040  office  gets office#2 accepted as revision 1
  0:00.040  office  learns office#2 accepted as revision 1: ada=present ben=present cy=present
  0:01.000  room    sends a request to see 4B
  0:01.020  record  gets a request to see 4B
  0:01.020  record  tells room: 4B at revision 1
  0:01.040  room    gets 4B at revision 1
  0:01.040  room    learns 4B at revision 1: ada=present ben=present cy=present
  0:02.000  office  saves office#3 (4B from revision 1: ada=present ben=present)
  0:02.000  office  sends office#3 (4B from revision 1: ada=present ben=present)
  0:02.020  record  gets office#3 (4B from revision 1: ada=present ben=present)
  0:02.020  record  saves office#3 accepted as revision 2: ada=present ben=present cy=present
  0:02.020  record  tells office: office#3 accepted as revision 2
  0:02.040  office  gets office#3 accepted as revision 2
  0:02.040  office  learns office#3 accepted as revision 2: ada=present ben=present cy=present
  0:03.000  room    saves room#1 (5C from revision 0: eve=absent)
  0:03.000  room    sends room#1 (5C from revision 0: eve=absent)
  0:03.000  room    saves room#2 (4B from revision 1: ada=absent ben=absent cy=absent)
  0:03.000  room    sends room#2 (4B from revision 1: ada=absent ben=absent cy=absent)
  0:03.000  nurse   ignores its rules for one message
  0:03.000  nurse   sends nurse#1 (6D from revision 0: flo=absent)
  0:03.000  nurse   saves nurse#1 (4B from revision 0: ada=absent)
  0:03.000  nurse   sends nurse#1 (4B from revision 0: ada=absent)
  0:03.020  record  gets room#1 (5C from revision 0: eve=absent)
  0:03.020  record  saves room#1 in conflict with revision 1: eve=present
  0:03.020  record  tells room: room#1 in conflict with revision 1
  0:03.020  record  gets room#2 (4B from revision 1: ada=absent ben=absent cy=absent)
  0:03.020  record  saves room#2 in conflict with revision 2: ada=present ben=present cy=present
  0:03.020  record  tells room: room#2 in conflict with revision 2
  0:03.020  record  gets nurse#1 (6D from revision 0: flo=absent)
  0:03.020  record  saves nurse#1 accepted as revision 1: flo=absent
  0:03.020  record  tells nurse: nurse#1 accepted as revision 1
  0:03.020  record  gets nurse#1 (4B from revision 0: ada=absent)
  0:03.020  record  tells nurse: nurse#1 failed, since its key was used for other contents
  0:03.040  room    gets room#1 in conflict with revision 1
  0:03.040  room    learns room#1 in conflict with revision 1: eve=present
  0:03.040  room    gets room#2 in conflict with revision 2
  0:03.040  room    learns room#2 in conflict with revision 2: ada=present ben=present cy=present
  0:03.040  nurse   gets nurse#1 accepted as revision 1
  0:03.040  nurse   gets nurse#1 failed, since its key was used for other contents
  0:03.040  nurse   learns nurse#1 failed, since its key was used for other contents

The official record:
  4B at revision 2: ada=present ben=present cy=present
  5C at revision 1: eve=present
  6D at revision 1: flo=absent
Still to resolve:
  room 4B: cy=absent
Lost to somebody else's mark:
  nurse 4B: ada=absent
  room 4B: ada=absent ben=absent
  room 5C: eve=absent
Faults that never struck:
  line 13: lose record
Every rule held.
