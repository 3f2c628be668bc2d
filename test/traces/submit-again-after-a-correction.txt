  0:00.000  room    saves room#1 (4B from revision 0: ada=absent)
  0:00.000  room    sends room#1 (4B from revision 0: ada=absent)
  0:00.020  record  gets room#1 (4B from revision 0: ada=absent)
  0:00.020  record  saves room#1 accepted as revision 1: ada=absent
  0:00.020  record  tells room: room#1 accepted as revision 1 [lost]
  0:00.100  office  sends a request to see 4B
  0:00.120  record  gets a request to see 4B
  0:00.120  record  tells office: 4B at revision 1
  0:00.140  office  gets 4B at revision 1
  0:00.140  office  learns 4B at revision 1: ada=absent
  0:00.200  office  saves office#1 (4B from revision 1: ada=present)
  0:00.200  office  sends office#1 (4B from revision 1: ada=present)
  0:00.220  record  gets office#1 (4B from revision 1: ada=present)
  0:00.220  record  saves office#1 accepted as revision 2: ada=present
  0:00.220  record  tells office: office#1 accepted as revision 2
  0:00.240  office  gets office#1 accepted as revision 2
  0:00.240  office  learns office#1 accepted as revision 2: ada=present
  0:00.300  room    has already saved that as room#1
  0:00.300  room    sends a request to see 4B
  0:00.320  record  gets a request to see 4B
  0:00.320  record  tells room: 4B at revision 2
  0:00.340  room    gets 4B at revision 2
  0:00.340  room    learns 4B at revision 2: ada=present
  0:00.400  room    holds room#2 (4B: ada=absent) behind room#1
  0:01.000  room    sends room#1 (4B from revision 0: ada=absent)
  0:01.020  record  gets room#1 (4B from revision 0: ada=absent)
  0:01.020  record  tells room: room#1 accepted as revision 1
  0:01.040  room    gets room#1 accepted as revision 1
  0:01.040  room    learns room#1 accepted as revision 1: ada=absent
  0:01.040  room    sends room#2 (4B from revision 2: ada=absent)
  0:01.060  record  gets room#2 (4B from revision 2: ada=absent)
  0:01.060  record  saves room#2 accepted as revision 3: ada=absent
  0:01.060  record  tells room: room#2 accepted as revision 3
  0:01.080  room    gets room#2 accepted as revision 3
  0:01.080  room    learns room#2 accepted as revision 3: ada=absent

The official record:
  4B at revision 3: ada=absent
Every rule held.
