  0:00.000  office  saves office#1 (4B from revision 0: ada=present ben=absent dee=present)
  0:00.000  office  sends office#1 (4B from revision 0: ada=present ben=absent dee=present)
  0:00.020  record  gets office#1 (4B from revision 0: ada=present ben=absent dee=present)
  0:00.020  record  saves office#1 accepted as revision 1: ada=present ben=absent dee=present
  0:00.020  record  tells office: office#1 accepted as revision 1
  0:00.040  office  gets office#1 accepted as revision 1
  0:00.040  office  learns office#1 accepted as revision 1: ada=present ben=absent dee=present
  0:01.000  room    saves room#1 (4B from revision 0: ada=absent ben=absent cy=absent dee=absent)
  0:01.000  room    sends room#1 (4B from revision 0: ada=absent ben=absent cy=absent dee=absent)
  0:01.020  record  gets room#1 (4B from revision 0: ada=absent ben=absent cy=absent dee=absent)
  0:01.020  record  saves room#1 in conflict with revision 1: ada=present ben=absent dee=present
  0:01.020  record  tells room: room#1 in conflict with revision 1
  0:01.040  room    gets room#1 in conflict with revision 1
  0:01.040  room    learns room#1 in conflict with revision 1: ada=present ben=absent dee=present
  0:02.000  room    resolves room#1, leaving out ada=absent ben=absent dee=absent
  0:02.000  room    saves room#2 (4B from revision 1: cy=absent)
  0:02.000  room    sends room#2 (4B from revision 1: cy=absent)
  0:02.020  record  gets room#2 (4B from revision 1: cy=absent)
  0:02.020  record  saves room#2 accepted as revision 2: ada=present ben=absent cy=absent dee=present
  0:02.020  record  tells room: room#2 accepted as revision 2
  0:02.040  room    gets room#2 accepted as revision 2
  0:02.040  room    learns room#2 accepted as revision 2: ada=present ben=absent cy=absent dee=present
  0:03.000  room    saves room#3 (4B from revision 2: dee=present)
  0:03.000  room    sends room#3 (4B from revision 2: dee=present)
  0:03.020  record  gets room#3 (4B from revision 2: dee=present)
  0:03.020  record  saves room#3 accepted as revision 3: ada=present ben=absent cy=absent dee=present
  0:03.020  record  tells room: room#3 accepted as revision 3
  0:03.040  room    gets room#3 accepted as revision 3
  0:03.040  room    learns room#3 accepted as revision 3: ada=present ben=absent cy=absent dee=present
  0:04.000  office  sends a request to see 4B
  0:04.020  record  gets a request to see 4B
  0:04.020  record  tells office: 4B at revision 3
  0:04.040  office  gets 4B at revision 3
  0:04.040  office  learns 4B at revision 3: ada=present ben=absent cy=absent dee=present
  0:05.000  office  saves office#2 (4B from revision 3: cy=present)
  0:05.000  office  sends office#2 (4B from revision 3: cy=present)
  0:05.000  nurse   ignores its rules for one message
  0:05.000  nurse   sends nurse#1 (4B from revision 0: ada=absent)
  0:05.020  record  gets office#2 (4B from revision 3: cy=present)
  0:05.020  record  saves office#2 accepted as revision 4: ada=present ben=absent cy=present dee=present
  0:05.020  record  tells office: office#2 accepted as revision 4
  0:05.020  record  gets nurse#1 (4B from revision 0: ada=absent)
  0:05.020  record  saves nurse#1 in conflict with revision 4: ada=present ben=absent cy=present dee=present
  0:05.020  record  tells nurse: nurse#1 in conflict with revision 4
  0:05.040  office  gets office#2 accepted as revision 4
  0:05.040  office  learns office#2 accepted as revision 4: ada=present ben=absent cy=present dee=present
  0:05.040  nurse   gets nurse#1 in conflict with revision 4

The official record:
  4B at revision 4: ada=present ben=absent cy=present dee=present
Lost to somebody else's mark:
  room 4B: ada=absent
Every rule held.
