  0:00.000  room    saves room#1 (4B from revision 0: ada=absent ben=present)
  0:00.000  room    sends room#1 (4B from revision 0: ada=absent ben=present) [delayed by 500ms]
  0:00.100  office  saves office#1 (4B from revision 0: ada=present)
  0:00.100  office  sends office#1 (4B from revision 0: ada=present)
  0:00.120  record  gets office#1 (4B from revision 0: ada=present)
  0:00.120  record  saves office#1 accepted as revision 1: ada=present
  0:00.120  record  tells office: office#1 accepted as revision 1
  0:00.140  office  gets office#1 accepted as revision 1
  0:00.140  office  learns office#1 accepted as revision 1: ada=present
  0:00.520  record  gets room#1 (4B from revision 0: ada=absent ben=present)
  0:00.520  record  saves room#1 in conflict with revision 1: ada=present
  0:00.520  record  tells room: room#1 in conflict with revision 1
  0:00.540  room    gets room#1 in conflict with revision 1
  0:00.540  room    learns room#1 in conflict with revision 1: ada=present

The official record:
  4B at revision 1: ada=present
Still to resolve:
  room 4B: ben=present
Lost to somebody else's mark:
  room 4B: ada=absent
Every rule held.
