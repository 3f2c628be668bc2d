  0:00.000  room    saves room#1 (4B from revision 0: ada=absent ben=present)
  0:00.000  room    sends room#1 (4B from revision 0: ada=absent ben=present) [repeated 500ms later]
  0:00.020  record  gets room#1 (4B from revision 0: ada=absent ben=present)
  0:00.020  record  saves room#1 accepted as revision 1: ada=absent ben=present
  0:00.020  record  tells room: room#1 accepted as revision 1
  0:00.040  room    gets room#1 accepted as revision 1
  0:00.040  room    learns room#1 accepted as revision 1: ada=absent ben=present
  0:00.520  record  gets room#1 (4B from revision 0: ada=absent ben=present)
  0:00.520  record  tells room: room#1 accepted as revision 1
  0:00.540  room    gets room#1 accepted as revision 1
  0:01.000  record  crashes
  0:02.000  record  restarts
  0:03.000  room    ignores its rules for one message
  0:03.000  room    sends room#1 (4B from revision 1: ben=absent)
  0:03.020  record  gets room#1 (4B from revision 1: ben=absent)
  0:03.020  record  tells room: room#1 failed, since its key was used for other contents
  0:03.040  room    gets room#1 failed, since its key was used for other contents

The official record:
  4B at revision 1: ada=absent ben=present
Every rule held.
