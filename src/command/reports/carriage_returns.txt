LETTER CUBES
============
Words spelled           2 of 2
Required words spelled  1 of 1
Importance covered      6 of 6

PAINTING PLAN
=============
Paint one set for each child. Underline each face to show which way is
up, and write the cube's number small in a corner.

Cube 1:  m  aa  a  ny  (blank)  (blank)
Cube 2:  m  aa  a  ny  (blank)  (blank)
Cube 3:  m  aa  a  ny  (blank)  (blank)
Cube 4:  m  aa  a  ny  (blank)  (blank)

Lesson 1: Family; home
======================
Build it. Say the word, and the children build it.
  Word   Faces     Cubes
  maama  m aa m a  1 2 3 4
  nyama  ny a m a  1 2 3 4

Fill the gap. Lay out the cubes and say the word. What is missing?
  Word   Lay out   Cubes    Answer
  maama  m aa _ a  1 2 _ 4  m on cube 3
  nyama  ny a _ a  1 2 _ 4  m on cube 3

Mix-up. Lay out the cubes and say the word. The children put them in order.
  Word   Lay out   Cubes
  maama  aa a m m  2 4 1 3
  nyama  ny m a a  1 3 2 4

WORDS LEFT OUT
==============
None.
