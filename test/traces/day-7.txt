  0:00.000  nurse   sends a request to see 5C
  0:00.020  record  gets a request to see 5C
  0:00.020  record  tells nurse: 5C at revision 0 [delayed by 21ms] [repeated 10.978s later]
  0:00.061  nurse   gets 5C at revision 0
  0:01.000  nurse   saves nurse#1 (5C from revision 0: flo=absent)
  0:01.000  nurse   sends nurse#1 (5C from revision 0: flo=absent)
  0:01.000  room-5  has nothing to resolve for 5C
  0:01.020  record  gets nurse#1 (5C from revision 0: flo=absent)
  0:01.020  record  saves nurse#1 accepted as revision 1: flo=absent
  0:01.020  record  tells nurse: nurse#1 accepted as revision 1 [lost]
  0:02.000  nurse   sends nurse#1 (5C from revision 0: flo=absent)
  0:02.020  record  gets nurse#1 (5C from revision 0: flo=absent)
  0:02.020  record  tells nurse: nurse#1 accepted as revision 1 [lost]
  0:04.000  nurse   sends nurse#1 (5C from revision 0: flo=absent) [lost]
  0:04.000  nurse   crashes
  0:04.024  nurse   restarts
  0:04.024  nurse   sends nurse#1 (5C from revision 0: flo=absent)
  0:04.044  record  gets nurse#1 (5C from revision 0: flo=absent)
  0:04.044  record  tells nurse: nurse#1 accepted as revision 1
  0:04.064  nurse   gets nurse#1 accepted as revision 1
  0:04.064  nurse   learns nurse#1 accepted as revision 1: flo=absent
  0:11.039  nurse   gets 5C at revision 0
  0:50.828  nurse   sends a request to see 5C [lost]
  0:51.828  nurse   saves nurse#2 (5C from revision 1: flo=present)
  0:51.828  nurse   sends nurse#2 (5C from revision 1: flo=present) [lost]
  0:51.828  room-4  has nothing to resolve for 4B
  0:51.835  room-5  sends a request to see 5C
  0:51.855  record  gets a request to see 5C
  0:51.855  record  tells room-5: 5C at revision 1
  0:51.875  room-5  gets 5C at revision 1
  0:51.875  room-5  learns 5C at revision 1: flo=absent
  0:52.828  nurse   sends nurse#2 (5C from revision 1: flo=present)
  0:52.848  record  gets nurse#2 (5C from revision 1: flo=present)
  0:52.848  record  saves nurse#2 accepted as revision 2: flo=present
  0:52.848  record  tells nurse: nurse#2 accepted as revision 2
  0:52.868  nurse   gets nurse#2 accepted as revision 2
  0:52.868  nurse   learns nurse#2 accepted as revision 2: flo=present
  1:25.141  nurse   sends a request to see 5C
  1:25.161  record  gets a request to see 5C
  1:25.161  record  tells nurse: 5C at revision 2
  1:25.181  nurse   gets 5C at revision 2
  1:26.141  nurse   saves nurse#3 (5C from revision 2: dee=absent)
  1:26.141  nurse   sends nurse#3 (5C from revision 2: dee=absent)
  1:26.161  record  gets nurse#3 (5C from revision 2: dee=absent)
  1:26.161  record  saves nurse#3 accepted as revision 3: dee=absent flo=present
  1:26.161  record  tells nurse: nurse#3 accepted as revision 3 [lost]
  1:26.805  office  sends a request to see 4B [repeated 248ms later]
  1:26.805  office  crashes
  1:26.825  record  gets a request to see 4B
  1:26.825  record  tells office: 4B at revision 0 [lost]
  1:27.073  record  gets a request to see 4B
  1:27.073  record  tells office: 4B at revision 0
  1:27.093  office  misses 4B at revision 0
  1:27.141  nurse   sends nurse#3 (5C from revision 2: dee=absent)
  1:27.161  record  gets nurse#3 (5C from revision 2: dee=absent)
  1:27.161  record  tells nurse: nurse#3 accepted as revision 3 [repeated 12.186s later]
  1:27.181  nurse   gets nurse#3 accepted as revision 3
  1:27.181  nurse   learns nurse#3 accepted as revision 3: dee=absent flo=present
  1:27.805  office  is down, so a step of the script is skipped
  1:27.805  room-5  has nothing to resolve for 5C
  1:38.064  office  restarts
  1:39.367  nurse   gets nurse#3 accepted as revision 3
  2:04.325  office  sends a request to see 5C
  2:04.325  office  crashes
  2:04.345  record  gets a request to see 5C
  2:04.345  record  tells office: 5C at revision 3 [lost]
  2:05.325  office  is down, so a step of the script is skipped
  2:05.325  office  is down, so a step of the script is skipped
  3:03.302  office  restarts
  3:30.572  record  goes offline for 16ms
  3:30.572  room-4  has nothing to resolve for 4B
  3:31.201  room-4  saves room-4#1 (4B from revision 0: ada=absent ben=absent cy=present)
  3:31.201  room-4  sends room-4#1 (4B from revision 0: ada=absent ben=absent cy=present) [lost]
  3:31.201  room-5  has nothing to resolve for 5C
  3:32.201  room-4  sends room-4#1 (4B from revision 0: ada=absent ben=absent cy=present)
  3:32.221  record  gets room-4#1 (4B from revision 0: ada=absent ben=absent cy=present)
  3:32.221  record  saves room-4#1 accepted as revision 1: ada=absent ben=absent cy=present
  3:32.221  record  crashes just after saving
  3:34.201  room-4  sends room-4#1 (4B from revision 0: ada=absent ben=absent cy=present) [lost]
  3:34.201  room-4  crashes
  3:36.022  room-4  restarts
  3:36.022  room-4  sends room-4#1 (4B from revision 0: ada=absent ben=absent cy=present)
  3:36.042  record  misses room-4#1 (4B from revision 0: ada=absent ben=absent cy=present)
  3:36.769  record  restarts
  3:37.022  room-4  sends room-4#1 (4B from revision 0: ada=absent ben=absent cy=present)
  3:37.042  record  gets room-4#1 (4B from revision 0: ada=absent ben=absent cy=present)
  3:37.042  record  tells room-4: room-4#1 accepted as revision 1
  3:37.062  room-4  gets room-4#1 accepted as revision 1
  3:37.062  room-4  learns room-4#1 accepted as revision 1: ada=absent ben=absent cy=present
  3:43.148  room-5  goes offline for 195ms
  3:46.934  room-4  saves room-4#2 (4B from revision 1: ada=present ben=absent cy=present)
  3:46.934  room-4  sends room-4#2 (4B from revision 1: ada=present ben=absent cy=present)
  3:46.934  room-4  has nothing to resolve for 4B
  3:46.954  record  gets room-4#2 (4B from revision 1: ada=present ben=absent cy=present)
  3:46.954  record  saves room-4#2 accepted as revision 2: ada=present ben=absent cy=present
  3:46.954  record  tells room-4: room-4#2 accepted as revision 2 [repeated 13.836s later]
  3:46.974  room-4  gets room-4#2 accepted as revision 2
  3:46.974  room-4  learns room-4#2 accepted as revision 2: ada=present ben=absent cy=present
  3:47.607  room-5  saves room-5#1 (5C from revision 1: dee=absent eve=absent flo=absent)
  3:47.607  room-5  sends room-5#1 (5C from revision 1: dee=absent eve=absent flo=absent) [lost]
  3:48.607  room-5  sends room-5#1 (5C from revision 1: dee=absent eve=absent flo=absent) [lost]
  3:49.893  nurse   sends a request to see 4B
  3:49.913  record  gets a request to see 4B
  3:49.913  record  tells nurse: 4B at revision 2 [lost]
  3:50.607  room-5  sends room-5#1 (5C from revision 1: dee=absent eve=absent flo=absent)
  3:50.627  record  gets room-5#1 (5C from revision 1: dee=absent eve=absent flo=absent)
  3:50.627  record  saves room-5#1 in conflict with revision 3: dee=absent flo=present
  3:50.627  record  tells room-5: room-5#1 in conflict with revision 3 [delayed by 1.577s]
  3:50.893  nurse   saves nurse#4 (4B from revision 0: ben=present)
  3:50.893  nurse   sends nurse#4 (4B from revision 0: ben=present)
  3:50.893  nurse   crashes
  3:50.900  room-4  sends a request to see 4B
  3:50.913  record  gets nurse#4 (4B from revision 0: ben=present)
  3:50.913  record  saves nurse#4 in conflict with revision 2: ada=present ben=absent cy=present
  3:50.913  record  tells nurse: nurse#4 in conflict with revision 2 [lost]
  3:50.917  nurse   restarts
  3:50.917  nurse   sends nurse#4 (4B from revision 0: ben=present)
  3:50.920  record  gets a request to see 4B
  3:50.920  record  tells room-4: 4B at revision 2 [repeated 1.58s later]
  3:50.937  record  gets nurse#4 (4B from revision 0: ben=present)
  3:50.937  record  tells nurse: nurse#4 in conflict with revision 2 [delayed by 16ms]
  3:50.940  room-4  gets 4B at revision 2
  3:50.973  nurse   gets nurse#4 in conflict with revision 2
  3:50.973  nurse   learns nurse#4 in conflict with revision 2: ada=present ben=absent cy=present
  3:52.224  room-5  gets room-5#1 in conflict with revision 3
  3:52.224  room-5  learns room-5#1 in conflict with revision 3: dee=absent flo=present
  3:52.520  room-4  gets 4B at revision 2
  4:00.810  room-4  gets room-4#2 accepted as revision 2
  4:33.649  room-4  ignores its rules for one message
  4:33.649  room-4  sends room-4#3 (4B from revision 3: ada=present ben=absent cy=present)
  4:33.649  office  has nothing to resolve for 4B
  4:33.669  record  gets room-4#3 (4B from revision 3: ada=present ben=absent cy=present)
  4:33.669  record  saves room-4#3 in conflict with revision 2: ada=present ben=absent cy=present
  4:33.669  record  tells room-4: room-4#3 in conflict with revision 2 [delayed by 34ms]
  4:33.723  room-4  gets room-4#3 in conflict with revision 2
  4:34.628  room-5  ignores its rules for one message
  4:34.628  room-5  sends room-5#2 (5C from revision 0: dee=absent eve=absent flo=present) [lost]
  4:34.628  room-5  resolves room-5#1, leaving out dee=absent flo=absent
  4:34.628  room-5  saves room-5#2 (5C from revision 3: eve=absent)
  4:34.628  room-5  sends room-5#2 (5C from revision 3: eve=absent) [repeated 14.298s later]
  4:34.648  record  gets room-5#2 (5C from revision 3: eve=absent)
  4:34.648  record  saves room-5#2 accepted as revision 4: dee=absent eve=absent flo=present
  4:34.648  record  tells room-5: room-5#2 accepted as revision 4 [delayed by 120ms]
  4:34.788  room-5  gets room-5#2 accepted as revision 4
  4:34.788  room-5  learns room-5#2 accepted as revision 4: dee=absent eve=absent flo=present
  4:48.106  room-5  saves room-5#3 (5C from revision 4: dee=present eve=absent flo=absent)
  4:48.106  room-5  crashes just after saving
  4:48.946  record  gets room-5#2 (5C from revision 3: eve=absent)
  4:48.946  record  tells room-5: room-5#2 accepted as revision 4 [delayed by 7.056s]
  4:49.288  room-5  restarts
  4:49.288  room-5  sends room-5#3 (5C from revision 4: dee=present eve=absent flo=absent)
  4:49.308  record  gets room-5#3 (5C from revision 4: dee=present eve=absent flo=absent)
  4:49.308  record  saves room-5#3 accepted as revision 5: dee=present eve=absent flo=absent
  4:49.308  record  tells room-5: room-5#3 accepted as revision 5 [repeated 29ms later]
  4:49.328  room-5  gets room-5#3 accepted as revision 5
  4:49.328  room-5  learns room-5#3 accepted as revision 5: dee=present eve=absent flo=absent
  4:49.357  room-5  gets room-5#3 accepted as revision 5
  4:56.022  room-5  gets room-5#2 accepted as revision 4
  5:59.466  room-4  saves room-4#3 (4B from revision 2: ada=absent ben=absent cy=present)
  5:59.466  room-4  sends room-4#3 (4B from revision 2: ada=absent ben=absent cy=present) [lost]
  5:59.466  room-5  has nothing to resolve for 5C
  6:00.466  room-4  sends room-4#3 (4B from revision 2: ada=absent ben=absent cy=present) [lost]
  6:02.466  room-4  sends room-4#3 (4B from revision 2: ada=absent ben=absent cy=present) [repeated 1.822s later]
  6:02.486  record  gets room-4#3 (4B from revision 2: ada=absent ben=absent cy=present)
  6:02.486  record  tells room-4: room-4#3 failed, since its key was used for other contents [lost]
  6:04.308  record  gets room-4#3 (4B from revision 2: ada=absent ben=absent cy=present)
  6:04.308  record  tells room-4: room-4#3 failed, since its key was used for other contents [repeated 1.339s later]
  6:04.328  room-4  gets room-4#3 failed, since its key was used for other contents
  6:04.328  room-4  learns room-4#3 failed, since its key was used for other contents
  6:05.667  room-4  gets room-4#3 failed, since its key was used for other contents
  7:12.173  room-5  ignores its rules for one message
  7:12.173  room-5  sends room-5#2 (5C from revision 3: dee=absent eve=present flo=absent) [repeated 25ms later]
  7:12.173  room-5  has nothing to resolve for 5C
  7:12.193  record  gets room-5#2 (5C from revision 3: dee=absent eve=present flo=absent)
  7:12.193  record  tells room-5: room-5#2 failed, since its key was used for other contents
  7:12.213  room-5  gets room-5#2 failed, since its key was used for other contents
  7:12.213  room-5  crashes
  7:12.218  record  gets room-5#2 (5C from revision 3: dee=absent eve=present flo=absent)
  7:12.218  record  tells room-5: room-5#2 failed, since its key was used for other contents
  7:12.238  room-5  misses room-5#2 failed, since its key was used for other contents
  7:18.067  room-5  restarts
  7:22.897  nurse   sends a request to see 4B
  7:22.917  record  gets a request to see 4B
  7:22.917  record  tells nurse: 4B at revision 2
  7:22.937  nurse   gets 4B at revision 2
  7:23.897  nurse   saves nurse#5 (4B from revision 2: ada=absent)
  7:23.897  nurse   sends nurse#5 (4B from revision 2: ada=absent) [delayed by 908ms] [repeated 2.174s later]
  7:24.302  nurse   sends a request to see 4B
  7:24.322  record  gets a request to see 4B
  7:24.322  record  tells nurse: 4B at revision 2 [lost]
  7:24.825  record  gets nurse#5 (4B from revision 2: ada=absent)
  7:24.825  record  saves nurse#5 accepted as revision 3: ada=absent ben=absent cy=present
  7:24.825  record  tells nurse: nurse#5 accepted as revision 3
  7:24.845  nurse   gets nurse#5 accepted as revision 3
  7:24.845  nurse   learns nurse#5 accepted as revision 3: ada=absent ben=absent cy=present
  7:25.302  nurse   saves nurse#6 (4B from revision 3: ada=absent)
  7:25.302  nurse   sends nurse#6 (4B from revision 3: ada=absent) [delayed by 1.549s]
  7:26.302  nurse   sends nurse#6 (4B from revision 3: ada=absent)
  7:26.322  record  gets nurse#6 (4B from revision 3: ada=absent)
  7:26.322  record  saves nurse#6 accepted as revision 4: ada=absent ben=absent cy=present
  7:26.322  record  tells nurse: nurse#6 accepted as revision 4
  7:26.342  nurse   gets nurse#6 accepted as revision 4
  7:26.342  nurse   learns nurse#6 accepted as revision 4: ada=absent ben=absent cy=present
  7:26.871  record  gets nurse#6 (4B from revision 3: ada=absent)
  7:26.871  record  tells nurse: nurse#6 accepted as revision 4
  7:26.871  record  crashes
  7:26.891  nurse   gets nurse#6 accepted as revision 4
  7:26.999  record  misses nurse#5 (4B from revision 2: ada=absent)
  7:36.996  record  restarts

The official record:
  4B at revision 4: ada=absent ben=absent cy=present
  5C at revision 5: dee=present eve=absent flo=absent
Still to resolve:
  room-4 4B: ben=absent cy=present
Lost to somebody else's mark:
  nurse 4B: ben=present
Every rule held.
