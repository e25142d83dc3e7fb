# Tom waits up.
Scene: 2A
Eighths: 5
Setting: INT
Time: NIGHT
Cast: 2 = Old Tom
