LETTER CUBES
============
Words spelled           1 of 3
Required words spelled  0 of 0
Importance covered      1 of 5

FACES TO REPAINT
================
Cube 2 is new.
Words gained: ma

PAINTING PLAN
=============
Paint one set for each child. Underline each face to show which way is
up, and write the cube's number small in a corner.

Cube 1:  m  (blank)  (blank)  (blank)  (blank)  (blank)
Cube 2:  m  a        (blank)  (blank)  (blank)  (blank)

Lesson
======
Build it. Say the word, and the children build it.
  Word  Faces  Cubes
  ma    m a    1 2

Fill the gap. Lay out the cubes and say the word. What is missing?
  Word  Lay out  Cubes  Answer
  ma    m _      1 _    a on cube 2

Mix-up. Lay out the cubes and say the word. The children put them in order.
  Word  Lay out  Cubes
  ma    a m      2 1

Left out of this lesson: ama, cube

WORDS LEFT OUT
==============
Word  Importance  Why
cube  3           needs 4 cubes
ama   1           needs 3 cubes
