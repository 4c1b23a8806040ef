PAINTING PLAN
=============
Paint one set for each child. Underline each face to show which way is
up, and write the cube's number small in a corner.

Cube 1:  t  é  T  e  (blank)  (blank)
Cube 2:  t  é  T  e  (blank)  (blank)

Lesson
======
Build it. Say the word, and the children build it.
  Word  Faces  Cubes
  té    t é    1 2
  ét    é t    1 2
  Té    T é    1 2
  te    t e    1 2
