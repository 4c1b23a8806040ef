PAINTING PLAN
=============
Paint one set for each child. Underline each face to show which way is
up, and write the cube's number small in a corner.

Cube 1:  m  t  (blank)  ny       (blank)  (blank)
Cube 2:  a  é  (blank)  (blank)  (blank)  (blank)

Lesson 1: First words
=====================
Build it. Say the word, and the children build it.
  Word  Faces  Cubes
  nya   ny a   1 2
  ma    m a    1 2
  té    t é    1 2

Left out of this lesson: so
