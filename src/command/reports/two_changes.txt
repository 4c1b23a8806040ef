LETTER CUBES
============
Words spelled           7 of 7
Required words spelled  0 of 0
Importance covered      12 of 12

FACES TO REPAINT
================
On cube 1, paint s over n.
On cube 2, paint n on a blank face.
Words gained: isu

PAINTING PLAN
=============
Paint one set for each child. Underline each face to show which way is
up, and write the cube's number small in a corner.

Cube 1:  m  k  l        s        b        t
Cube 2:  a  e  i        n        (blank)  (blank)
Cube 3:  o  u  (blank)  (blank)  (blank)  (blank)

Lesson 2: More words
====================
Build it. Say the word, and the children build it.
  Word  Faces  Cubes
  amo   a m o  2 1 3
  eku   e k u  2 1 3
  ilo   i l o  2 1 3
  oba   o b a  3 1 2
  ute   u t e  3 1 2
  no    n o    2 3
  isu   i s u  2 1 3

Fill the gap. Lay out the cubes and say the word. What is missing?
  Word  Lay out  Cubes  Answer
  amo   a _ o    2 _ 3  m on cube 1
  eku   e _ u    2 _ 3  k on cube 1
  ilo   i l _    2 1 _  o on cube 3
  oba   _ b a    _ 1 2  o on cube 3
  ute   u _ e    3 _ 2  t on cube 1

Mix-up. Lay out the cubes and say the word. The children put them in order.
  Word  Lay out  Cubes
  amo   m a o    1 2 3
  eku   e u k    2 3 1
  ilo   l i o    1 2 3
  oba   a b o    2 1 3
  ute   e t u    2 1 3

WORDS LEFT OUT
==============
None.
