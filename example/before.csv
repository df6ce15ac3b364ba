date,net,liters,overflow
2026-06-01,Alto1,37,
2026-06-01,Alto2,47,
2026-06-01,Alto3,39,
2026-06-01,Bajo1,28,
2026-06-01,Bajo2,23,
2026-06-01,Bajo3,31,
2026-06-01,Cruz,46,
2026-06-01,Escuela,19,
2026-06-05,Alto1,311,
2026-06-05,Alto2,360,
2026-06-05,Alto3,320,
2026-06-06,Bajo1,311,
2026-06-06,Bajo2,272,
2026-06-06,Bajo3,353,
2026-06-06,Cruz,540,
2026-06-06,Escuela,215,
2026-06-09,Alto1,133,
2026-06-09,Alto2,149,
2026-06-09,Alto3,135,
2026-06-11,Bajo1,97,
2026-06-11,Bajo2,84,
2026-06-11,Bajo3,110,
2026-06-12,Alto1,204,
2026-06-12,Alto2,229,
2026-06-12,Alto3,213,
2026-06-12,Cruz,316,
2026-06-12,Escuela,126,
2026-06-17,Bajo1,433,
2026-06-17,Bajo2,370,
2026-06-17,Bajo3,534,
2026-06-18,Alto1,608,
2026-06-18,Alto2,666,
2026-06-18,Alto3,668,
2026-06-18,Cruz,750,yes
2026-06-18,Escuela,315,
2026-06-22,Alto1,407,
2026-06-22,Alto2,507,
2026-06-22,Alto3,459,
2026-06-23,Bajo1,424,
2026-06-23,Bajo2,406,
2026-06-23,Bajo3,497,
2026-06-24,Cruz,750,yes
2026-06-24,Escuela,371,
2026-06-26,Bajo1,207,
2026-06-26,Bajo2,166,
2026-06-26,Bajo3,237,
2026-06-28,Alto1,316,
2026-06-28,Alto2,404,
2026-06-28,Alto3,341,
2026-06-28,Cruz,137,
2026-06-28,Escuela,60,
2026-07-01,Bajo1,396,
2026-07-01,Bajo2,365,
2026-07-01,Bajo3,444,
2026-07-03,Alto1,750,yes
2026-07-03,Alto2,750,yes
2026-07-03,Alto3,750,yes
2026-07-03,Cruz,750,yes
2026-07-03,Escuela,416,
2026-07-05,Bajo1,284,
2026-07-05,Bajo2,250,
2026-07-05,Bajo3,307,
2026-07-07,Alto1,223,
2026-07-07,Alto2,249,
2026-07-07,Alto3,242,
2026-07-08,Bajo1,145,
2026-07-08,Bajo2,119,
2026-07-08,Bajo3,163,
2026-07-08,Cruz,398,
2026-07-08,Escuela,159,
2026-07-12,Alto1,694,
2026-07-12,Alto2,750,yes
2026-07-12,Alto3,750,yes
2026-07-13,Cruz,750,yes
2026-07-13,Escuela,466,
2026-07-14,Bajo1,691,
2026-07-14,Bajo2,558,
2026-07-14,Bajo3,748,
2026-07-17,Cruz,462,
2026-07-17,Escuela,200,
2026-07-18,Alto1,569,
2026-07-18,Alto2,640,
2026-07-18,Alto3,593,
2026-07-18,Bajo1,232,
2026-07-18,Bajo2,202,
2026-07-18,Bajo3,244,
2026-07-23,Alto1,0,
2026-07-23,Alto2,0,
2026-07-23,Alto3,0,
2026-07-23,Bajo1,0,
2026-07-23,Bajo2,0,
2026-07-23,Bajo3,0,
2026-07-23,Cruz,0,
2026-07-23,Escuela,0,
2026-07-26,Bajo1,0,
2026-07-26,Bajo2,0,
2026-07-26,Bajo3,0,
2026-07-26,Cruz,0,
2026-07-26,Escuela,0,
2026-07-27,Alto1,0,
2026-07-27,Alto2,0,
2026-07-27,Alto3,0,
2026-07-30,Bajo1,0,
2026-07-30,Bajo2,0,
2026-07-30,Bajo3,0,
2026-07-30,Cruz,0,
2026-07-30,Escuela,0,
2026-08-01,Alto1,0,
2026-08-01,Alto2,0,
2026-08-01,Alto3,0,
2026-08-03,Cruz,151,
2026-08-03,Escuela,116,
2026-08-04,Alto1,286,
2026-08-04,Alto2,375,
2026-08-04,Alto3,340,
2026-08-05,Bajo1,322,
2026-08-05,Bajo2,267,
2026-08-05,Bajo3,361,
2026-08-07,Alto1,179,
2026-08-07,Alto2,218,
2026-08-07,Alto3,200,
2026-08-08,Cruz,150,
2026-08-08,Escuela,165,
2026-08-11,Alto1,189,
2026-08-11,Alto2,256,
2026-08-11,Alto3,209,
2026-08-11,Bajo1,70,
2026-08-11,Bajo2,65,
2026-08-11,Bajo3,83,
2026-08-13,Cruz,258,
2026-08-13,Escuela,304,
2026-08-16,Alto1,710,
2026-08-16,Alto2,750,yes
2026-08-16,Alto3,750,yes
2026-08-17,Bajo1,141,
2026-08-17,Bajo2,119,
2026-08-17,Bajo3,156,
2026-08-17,Cruz,161,
2026-08-17,Escuela,199,
2026-08-20,Alto1,332,
2026-08-20,Alto2,373,
2026-08-20,Alto3,366,
2026-08-22,Cruz,264,
2026-08-22,Escuela,317,
2026-08-23,Alto1,423,
2026-08-23,Alto2,522,
2026-08-23,Alto3,503,
2026-08-23,Bajo1,141,
2026-08-23,Bajo2,126,
2026-08-23,Bajo3,161,
2026-08-25,Cruz,158,
2026-08-25,Escuela,187,
2026-08-27,Bajo1,65,
2026-08-27,Bajo2,57,
2026-08-27,Bajo3,69,
2026-08-28,Alto1,407,
2026-08-28,Alto2,499,
2026-08-28,Alto3,504,
2026-08-28,Cruz,130,
2026-08-28,Escuela,158,
2026-08-30,Alto1,153,
2026-08-30,Alto2,196,
2026-08-30,Alto3,176,
2026-08-30,Bajo1,50,
2026-08-30,Bajo2,46,
2026-08-30,Bajo3,63,
2026-08-30,Cruz,78,
2026-08-30,Escuela,89,
