  0:00.000  room    saves room#1 (4B from revision 0: ada=absent ben=present)
  0:00.000  room    sends room#1 (4B from revision 0: ada=absent ben=present)
  0:00.000  room    has already saved that as room#1
  0:00.020  record  gets room#1 (4B from revision 0: ada=absent ben=present)
  0:00.020  record  saves room#1 accepted as revision 1: ada=absent ben=present
  0:00.020  record  tells room: room#1 accepted as revision 1 [lost]
  0:00.500  office  sends a request to see 4B
  0:00.520  record  gets a request to see 4B
  0:00.520  record  tells office: 4B at revision 1
  0:00.540  office  gets 4B at revision 1
  0:00.540  office  learns 4B at revision 1: ada=absent ben=present
  0:01.000  room    sends room#1 (4B from revision 0: ada=absent ben=present)
  0:01.020  record  gets room#1 (4B from revision 0: ada=absent ben=present)
  0:01.020  record  tells room: room#1 accepted as revision 1
  0:01.040  room    gets room#1 accepted as revision 1
  0:01.040  room    learns room#1 accepted as revision 1: ada=absent ben=present
  0:02.500  office  saves office#1 (4B from revision 1: ada=present)
  0:02.500  office  sends office#1 (4B from revision 1: ada=present)
  0:02.520  record  gets office#1 (4B from revision 1: ada=present)
  0:02.520  record  saves office#1 accepted as revision 2: ada=present ben=present
  0:02.520  record  tells office: office#1 accepted as revision 2
  0:02.540  office  gets office#1 accepted as revision 2
  0:02.540  office  learns office#1 accepted as revision 2: ada=present ben=present

The official record:
  4B at revision 2: ada=present ben=present
Every rule held.
