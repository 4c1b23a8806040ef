LETTER CUBES
============
Words spelled           0 of 2
Required words spelled  0 of 0
Importance covered      0 of 4

FACES TO REPAINT
================
None.

PAINTING PLAN
=============
Paint one set for each child. Underline each face to show which way is
up, and write the cube's number small in a corner.

Cube 1:  u   (blank)  (blank)  (blank)  (blank)  (blank)
Cube 2:  u   (blank)  (blank)  (blank)  (blank)  (blank)
Cube 3:  oo  (blank)  (blank)  (blank)  (blank)  (blank)
Cube 4:  g   (blank)  (blank)  (blank)  (blank)  (blank)
Cube 5:  a   (blank)  (blank)  (blank)  (blank)  (blank)
Cube 6:  b   (blank)  (blank)  (blank)  (blank)  (blank)

Lesson
======
There are no games, as this lesson has no word that the cubes can spell.

Left out of this lesson: gugugoo, gugu

WORDS LEFT OUT
==============
Word     Importance  Why
gugugoo  3           needs g 3 times, but it's only on cube 4
gugu     1           needs g 2 times, but it's only on cube 4
