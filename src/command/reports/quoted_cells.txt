LETTER CUBES
============
Words spelled           2 of 2
Required words spelled  1 of 1
Importance covered      7 of 7

PAINTING PLAN
=============
Paint one set for each child. Underline each face to show which way is
up, and write the cube's number small in a corner.

Cube 1:  e  n  t  a  (blank)  (blank)
Cube 2:  e  n  t  a  (blank)  (blank)
Cube 3:  e  n  t  a  (blank)  (blank)
Cube 4:  e  n  t  a  (blank)  (blank)

Lesson 1: Say "cow", then build it
==================================
Build it. Say the word, and the children build it.
  Word  Faces    Cubes
  ente  e n t e  1 2 3 4
  ate   a t e    1 2 3

Fill the gap. Lay out the cubes and say the word. What is missing?
  Word  Lay out  Cubes    Answer
  ente  e n _ e  1 2 _ 4  t on cube 3
  ate   a t _    1 2 _    e on cube 3

Mix-up. Lay out the cubes and say the word. The children put them in order.
  Word  Lay out  Cubes
  ente  n e e t  2 4 1 3
  ate   t a e    2 1 3

WORDS LEFT OUT
==============
None.
