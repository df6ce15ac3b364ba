net,x,y,tank,pipe
Alto1,0,80,750,alto
Alto2,25,85,750,alto
Alto3,50,80,750,alto
Bajo1,5,20,750,bajo
Bajo2,30,15,750,bajo
Bajo3,55,20,750,bajo
Cruz,85,55,750,
Escuela,-30,40,750,
