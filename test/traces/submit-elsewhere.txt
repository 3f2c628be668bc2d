  0:00.000  room    ignores its rules for one message
  0:00.000  room    sends room#9 (6A from revision 0: ada=absent)
  0:00.000  room    saves room#1 (6A from revision 0: ada=absent)
  0:00.000  room    sends room#1 (6A from revision 0: ada=absent)
  0:00.000  room    saves room#2 (4B from revision 0: ada=absent)
  0:00.000  room    sends room#2 (4B from revision 0: ada=absent)
  0:00.000  office  saves office#1 (4B from revision 0: ada=absent)
  0:00.000  office  sends office#1 (4B from revision 0: ada=absent)
  0:00.000  room    ignores its rules for one message
  0:00.000  room    sends room#8 (4B from revision 0: ada=absent)
  0:00.020  record  gets room#9 (6A from revision 0: ada=absent)
  0:00.020  record  saves room#9 accepted as revision 1: ada=absent
  0:00.020  record  tells room: room#9 accepted as revision 1
  0:00.020  record  gets room#1 (6A from revision 0: ada=absent)
  0:00.020  record  saves room#1 in conflict with revision 1: ada=absent
  0:00.020  record  tells room: room#1 in conflict with revision 1
  0:00.020  record  gets room#2 (4B from revision 0: ada=absent)
  0:00.020  record  saves room#2 accepted as revision 1: ada=absent
  0:00.020  record  tells room: room#2 accepted as revision 1
  0:00.020  record  gets office#1 (4B from revision 0: ada=absent)
  0:00.020  record  saves office#1 in conflict with revision 1: ada=absent
  0:00.020  record  tells office: office#1 in conflict with revision 1
  0:00.020  record  gets room#8 (4B from revision 0: ada=absent)
  0:00.020  record  saves room#8 in conflict with revision 1: ada=absent
  0:00.020  record  tells room: room#8 in conflict with revision 1
  0:00.040  room    gets room#9 accepted as revision 1
  0:00.040  room    gets room#1 in conflict with revision 1
  0:00.040  room    learns room#1 in conflict with revision 1: ada=absent
  0:00.040  room    gets room#2 accepted as revision 1
  0:00.040  room    learns room#2 accepted as revision 1: ada=absent
  0:00.040  office  gets office#1 in conflict with revision 1
  0:00.040  office  learns office#1 in conflict with revision 1: ada=absent
  0:00.040  room    gets room#8 in conflict with revision 1

The official record:
  4B at revision 1: ada=absent
  6A at revision 1: ada=absent
Every rule held.
