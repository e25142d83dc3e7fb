# The lighthouse door.
Scene: 3
Eighths: 18
Setting: EXT
Time: NIGHT
Cast: 1 = Mara
Prop: P1 = Brass key
Vehicle: V1 = Red van
