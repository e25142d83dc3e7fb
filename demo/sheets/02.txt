# She drives to the coast.
Scene: 2
Eighths: 3
Setting: EXT
Time: DAY
Cast: 1 = Mara
Vehicle: V1 = Red van
