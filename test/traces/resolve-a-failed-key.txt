  0:00.000  room    ignores its rules for one message
  0:00.000  room    sends room#1 (5C from revision 0: dee=absent)
  0:00.020  record  gets room#1 (5C from revision 0: dee=absent)
  0:00.020  record  saves room#1 accepted as revision 1: dee=absent
  0:00.020  record  tells room: room#1 accepted as revision 1
  0:00.040  room    gets room#1 accepted as revision 1
  0:01.000  room    saves room#1 (4B from revision 0: ada=absent)
  0:01.000  room    sends room#1 (4B from revision 0: ada=absent)
  0:01.020  record  gets room#1 (4B from revision 0: ada=absent)
  0:01.020  record  tells room: room#1 failed, since its key was used for other contents
  0:01.040  room    gets room#1 failed, since its key was used for other contents
  0:01.040  room    learns room#1 failed, since its key was used for other contents
  0:02.000  room    resolves room#1, leaving out no marks
  0:02.000  room    saves room#2 (4B from revision 0: ada=absent)
  0:02.000  room    sends room#2 (4B from revision 0: ada=absent)
  0:02.000  room    saves room#3 (5C from revision 0: dee=present)
  0:02.000  room    sends room#3 (5C from revision 0: dee=present)
  0:02.020  record  gets room#2 (4B from revision 0: ada=absent)
  0:02.020  record  saves room#2 accepted as revision 1: ada=absent
  0:02.020  record  tells room: room#2 accepted as revision 1
  0:02.020  record  gets room#3 (5C from revision 0: dee=present)
  0:02.020  record  saves room#3 in conflict with revision 1: dee=absent
  0:02.020  record  tells room: room#3 in conflict with revision 1
  0:02.040  room    gets room#2 accepted as revision 1
  0:02.040  room    learns room#2 accepted as revision 1: ada=absent
  0:02.040  room    gets room#3 in conflict with revision 1
  0:02.040  room    learns room#3 in conflict with revision 1: dee=absent
  0:03.000  room    resolves room#3, leaving out dee=present
  0:03.000  room    saves room#4 (5C from revision 1: eve=present)
  0:03.000  room    sends room#4 (5C from revision 1: eve=present)
  0:03.020  record  gets room#4 (5C from revision 1: eve=present)
  0:03.020  record  saves room#4 accepted as revision 2: dee=absent eve=present
  0:03.020  record  tells room: room#4 accepted as revision 2
  0:03.040  room    gets room#4 accepted as revision 2
  0:03.040  room    learns room#4 accepted as revision 2: dee=absent eve=present

The official record:
  4B at revision 1: ada=absent
  5C at revision 2: dee=absent eve=present
Lost to somebody else's mark:
  room 5C: dee=present
Every rule held.
