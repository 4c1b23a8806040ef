LETTER CUBES
============
Words spelled           1 of 2
Required words spelled  1 of 1
Importance covered      2 of 3

FACES TO REPAINT
================
Cube 3 is new.
Words gained: eka

PAINTING PLAN
=============
Paint one set for each child. Underline each face to show which way is
up, and write the cube's number small in a corner.

Cube 1:  z  k        (blank)  (blank)  (blank)  (blank)
Cube 2:  e  (blank)  (blank)  (blank)  (blank)  (blank)
Cube 3:  e  k        a        (blank)  (blank)  (blank)

Lesson 3: Home
==============
Build it. Say the word, and the children build it.
  Word  Faces  Cubes
  eka   e k a  2 1 3

Fill the gap. Lay out the cubes and say the word. What is missing?
  Word  Lay out  Cubes  Answer
  eka   e _ a    2 _ 3  k on cube 1

Mix-up. Lay out the cubes and say the word. The children put them in order.
  Word  Lay out  Cubes
  eka   k e a    1 2 3

Left out of this lesson: enju

WORDS LEFT OUT
==============
Word  Importance  Why
enju  1           needs 4 cubes
