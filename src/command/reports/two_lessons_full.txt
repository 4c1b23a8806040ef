LETTER CUBES
============
Words spelled           3 of 4
Required words spelled  1 of 1
Importance covered      9 of 11

FACES TO REPAINT
================
None.

PAINTING PLAN
=============
Paint one set for each child. Underline each face to show which way is
up, and write the cube's number small in a corner.

Cube 1:  m  aa  a  t  e  (blank)
Cube 2:  m  aa  a  t  e  (blank)
Cube 3:  m  aa  a  t  e  (blank)
Cube 4:  m  aa  a  t  e  (blank)

Lesson 1: Family
================
Build it. Say the word, and the children build it.
  Word   Faces     Cubes
  maama  m aa m a  1 2 3 4
  taata  t aa t a  1 2 3 4

Fill the gap. Lay out the cubes and say the word. What is missing?
  Word   Lay out   Cubes    Answer
  maama  m aa _ a  1 2 _ 4  m on cube 3
  taata  t aa _ a  1 2 _ 4  t on cube 3

Mix-up. Lay out the cubes and say the word. The children put them in order.
  Word   Lay out   Cubes
  maama  aa a m m  2 4 1 3
  taata  t t aa a  1 3 2 4

Lesson 2: Food
==============
Build it. Say the word, and the children build it.
  Word   Faces     Cubes
  tema   t e m a   1 2 3 4
  maama  m aa m a  1 2 3 4

Fill the gap. Lay out the cubes and say the word. What is missing?
  Word   Lay out   Cubes    Answer
  maama  m aa m _  1 2 3 _  a on cube 4
  tema   _ e m a   _ 2 3 4  t on cube 1

Mix-up. Lay out the cubes and say the word. The children put them in order.
  Word   Lay out   Cubes
  maama  aa m m a  2 3 1 4
  tema   a t e m   4 1 2 3

Left out of this lesson: amata

WORDS LEFT OUT
==============
Word   Importance  Why
amata  2           needs 5 cubes
