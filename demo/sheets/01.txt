# Mara finds the key.
Scene: 1
Eighths: 11
Setting: INT
Time: DAY
Cast: 1 = Mara
Cast: 2 = Old Tom
Prop: P1 = Brass key
