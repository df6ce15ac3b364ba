date,net,liters,overflow
2026-09-03,Bajo1,173,
2026-09-03,Bajo2,164,
2026-09-03,Bajo3,196,
2026-09-03,Cruz,111,
2026-09-03,Escuela,123,
2026-09-04,Alto1,294,
2026-09-04,Alto2,363,
2026-09-04,Alto3,346,
2026-09-07,Bajo1,351,
2026-09-07,Bajo2,287,
2026-09-07,Bajo3,363,
2026-09-08,Cruz,210,
2026-09-08,Escuela,240,
2026-09-10,Alto1,465,
2026-09-10,Alto2,576,
2026-09-10,Alto3,518,
2026-09-10,Bajo1,73,
2026-09-10,Bajo2,57,
2026-09-10,Bajo3,84,
2026-09-13,Alto1,310,
2026-09-13,Alto2,400,
2026-09-13,Alto3,356,
2026-09-13,Cruz,193,
2026-09-13,Escuela,224,
2026-09-15,Bajo1,423,
2026-09-15,Bajo2,375,
2026-09-15,Bajo3,499,
2026-09-16,Alto1,325,
2026-09-16,Alto2,407,
2026-09-16,Alto3,384,
2026-09-18,Alto1,197,
2026-09-18,Alto2,239,
2026-09-18,Alto3,231,
2026-09-18,Bajo1,227,
2026-09-18,Bajo2,195,
2026-09-18,Bajo3,277,
2026-09-18,Cruz,264,
2026-09-18,Escuela,317,
