Cube 1: m t (blank) ny
Cube 2: aa a
Cube 3: m t b
Cube 4: a o
