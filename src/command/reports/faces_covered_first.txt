FACES TO REPAINT
================
On cube 1, paint s over x.
On cube 1, paint t over m.

PAINTING PLAN
=============
Paint one set for each child. Underline each face to show which way is
up, and write the cube's number small in a corner.

Cube 1:  s  m  z  k  t  l

Lesson
======
Build it. Say the word, and the children build it.
  Word  Faces  Cubes
  m     m      1
  k     k      1
  l     l      1
  t     t      1
  s     s      1
