FACES TO REPAINT
================
Cube 3 is new.

PAINTING PLAN
=============
Paint one set for each child. Underline each face to show which way is
up, and write the cube's number small in a corner.

Cube 1:  m  (blank)  (blank)  (blank)  (blank)  (blank)
Cube 2:  m  a        (blank)  (blank)  (blank)  (blank)
Cube 3:  m  a        (blank)  (blank)  (blank)  (blank)

Lesson
======
Build it. Say the word, and the children build it.
  Word  Faces  Cubes
  ma    m a    1 2
  ama   a m a  2 1 3

Left out of this lesson: cube
