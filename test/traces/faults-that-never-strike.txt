  0:00.000  room    saves room#1 (4B from revision 0: ada=absent)
  0:00.000  room    sends room#1 (4B from revision 0: ada=absent) [lost]
  0:01.000  room    sends room#1 (4B from revision 0: ada=absent)
  0:01.020  record  gets room#1 (4B from revision 0: ada=absent)
  0:01.020  record  saves room#1 accepted as revision 1: ada=absent
  0:01.020  record  crashes just after saving
  0:02.020  record  restarts
  0:03.000  room    sends room#1 (4B from revision 0: ada=absent)
  0:03.020  record  gets room#1 (4B from revision 0: ada=absent)
  0:03.020  record  tells room: room#1 accepted as revision 1
  0:03.040  room    gets room#1 accepted as revision 1
  0:03.040  room    learns room#1 accepted as revision 1: ada=absent
  0:10.000  room    goes offline for 1s
  0:10.000  room    crashes
  0:11.000  room    restarts

The official record:
  4B at revision 1: ada=absent
Faults that never struck:
  line 7: crash record 1000ms after-save
  line 8: repeat room 90s
  line 9: delay record 0s
  line 10: lose room
  line 11: crash room 1s before-save
Every rule held.
