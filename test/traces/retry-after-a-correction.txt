  0:00.000  room    saves room#1 (4B from revision 0: ada=absent ben=present)
  0:00.000  room    sends room#1 (4B from revision 0: ada=absent ben=present) [repeated 10s later]
  0:00.020  record  gets room#1 (4B from revision 0: ada=absent ben=present)
  0:00.020  record  saves room#1 accepted as revision 1: ada=absent ben=present
  0:00.020  record  crashes just after saving
  0:00.520  record  restarts
  0:00.600  office  sends a request to see 4B
  0:00.620  record  gets a request to see 4B
  0:00.620  record  tells office: 4B at revision 1
  0:00.640  office  gets 4B at revision 1
  0:00.640  office  learns 4B at revision 1: ada=absent ben=present
  0:00.700  office  saves office#1 (4B from revision 1: ada=present)
  0:00.700  office  sends office#1 (4B from revision 1: ada=present)
  0:00.720  record  gets office#1 (4B from revision 1: ada=present)
  0:00.720  record  saves office#1 accepted as revision 2: ada=present ben=present
  0:00.720  record  tells office: office#1 accepted as revision 2
  0:00.740  office  gets office#1 accepted as revision 2
  0:00.740  office  learns office#1 accepted as revision 2: ada=present ben=present
  0:01.000  room    sends room#1 (4B from revision 0: ada=absent ben=present)
  0:01.020  record  gets room#1 (4B from revision 0: ada=absent ben=present)
  0:01.020  record  tells room: room#1 accepted as revision 1
  0:01.040  room    gets room#1 accepted as revision 1
  0:01.040  room    learns room#1 accepted as revision 1: ada=absent ben=present
  0:02.700  room    ignores its rules for one message
  0:02.700  room    sends room#1 (4B from revision 2: ada=absent)
  0:02.720  record  gets room#1 (4B from revision 2: ada=absent)
  0:02.720  record  tells room: room#1 failed, since its key was used for other contents
  0:02.740  room    gets room#1 failed, since its key was used for other contents
  0:10.020  record  gets room#1 (4B from revision 0: ada=absent ben=present)
  0:10.020  record  tells room: room#1 accepted as revision 1
  0:10.040  room    gets room#1 accepted as revision 1

The official record:
  4B at revision 2: ada=present ben=present
Every rule held.
