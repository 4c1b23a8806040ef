!!!!!!!!!!!!!!!!!!!!!!!!!!!!!!!!!!!!!!!!!!!!!!!!!!!!!!!!!!!!!!!!!!!!!!!!
WARNING: this plan cannot spell 1 REQUIRED word.

  ta  no cube has t

Repaint more faces, use more cubes, or require fewer words.
!!!!!!!!!!!!!!!!!!!!!!!!!!!!!!!!!!!!!!!!!!!!!!!!!!!!!!!!!!!!!!!!!!!!!!!!

LETTER CUBES
============
Words spelled           0 of 5
Required words spelled  0 of 1
Importance covered      0 of 11

FACES TO REPAINT
================
None.

PAINTING PLAN
=============
Paint one set for each child. Underline each face to show which way is
up, and write the cube's number small in a corner.

Cube 1:  m  u        a        (blank)  (blank)  (blank)
Cube 2:  a  (blank)  (blank)  (blank)  (blank)  (blank)
Cube 3:  k  (blank)  (blank)  (blank)  (blank)  (blank)
Cube 4:  l  (blank)  (blank)  (blank)  (blank)  (blank)

Lesson
======
There are no games, as this lesson has no word that the cubes can spell.

Left out of this lesson: mu, mama, ama, ta, amu

WORDS LEFT OUT
==============
Word  Importance  Why
ta    3 REQUIRED  no cube has t
mama  4           needs m 2 times, but it's only on cube 1
mu    2           m and u are only on cube 1
ama   1           a, m and a are only on cubes 1 and 2
amu   1           m and u are only on cube 1
