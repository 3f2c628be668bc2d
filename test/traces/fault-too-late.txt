  0:00.000  room    saves room#1 (4B from revision 0: ada=absent)
  0:00.000  room    sends room#1 (4B from revision 0: ada=absent)
  0:00.020  record  gets room#1 (4B from revision 0: ada=absent)
  0:00.020  record  saves room#1 accepted as revision 1: ada=absent
  0:00.020  record  tells room: room#1 accepted as revision 1
  0:00.040  room    gets room#1 accepted as revision 1
  0:00.040  room    learns room#1 accepted as revision 1: ada=absent

The official record:
  4B at revision 1: ada=absent
Faults that never struck:
  line 2: lose room
Every rule held.
