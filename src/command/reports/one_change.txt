LETTER CUBES
============
Words spelled           6 of 7
Required words spelled  0 of 0
Importance covered      13 of 14

FACES TO REPAINT
================
On cube 1, paint s over n.
Words gained: isu
Words lost: no

PAINTING PLAN
=============
Paint one set for each child. Underline each face to show which way is
up, and write the cube's number small in a corner.

Cube 1:  m  k  l        s        b        t
Cube 2:  a  e  i        (blank)  (blank)  (blank)
Cube 3:  o  u  (blank)  (blank)  (blank)  (blank)

Lesson 2: More words
====================
Build it. Say the word, and the children build it.
  Word  Faces  Cubes
  amo   a m o  2 1 3
  eku   e k u  2 1 3
  ilo   i l o  2 1 3
  oba   o b a  3 1 2
  ute   u t e  3 1 2
  isu   i s u  2 1 3

Fill the gap. Lay out the cubes and say the word. What is missing?
  Word  Lay out  Cubes  Answer
  isu   i _ u    2 _ 3  s on cube 1
  amo   a _ o    2 _ 3  m on cube 1
  eku   e k _    2 1 _  u on cube 3
  ilo   _ l o    _ 1 3  i on cube 2
  oba   o _ a    3 _ 2  b on cube 1

Mix-up. Lay out the cubes and say the word. The children put them in order.
  Word  Lay out  Cubes
  isu   s i u    1 2 3
  amo   a o m    2 3 1
  eku   k e u    1 2 3
  ilo   o l i    3 1 2
  oba   a b o    2 1 3

Left out of this lesson: no

WORDS LEFT OUT
==============
Word  Importance  Why
no    1           no cube has n
