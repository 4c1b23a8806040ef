LETTER CUBES
============
Words spelled           2 of 2
Required words spelled  0 of 0
Importance covered      5 of 5

CHECK THE WORD LIST BEFORE YOU PAINT
====================================
Line 2: " in "ab takes a face of its own. Take it out, or put it in a group.

PAINTING PLAN
=============
Paint one set for each child. Underline each face to show which way is
up, and write the cube's number small in a corner.

Cube 1:  b  a  "  (blank)  (blank)  (blank)
Cube 2:  b  a  "  (blank)  (blank)  (blank)
Cube 3:  b  a  "  (blank)  (blank)  (blank)

Lesson
======
Build it. Say the word, and the children build it.
  Word  Faces  Cubes
  ba    b a    1 2
  "ab   " a b  1 2 3

Fill the gap. Lay out the cubes and say the word. What is missing?
  Word  Lay out  Cubes  Answer
  "ab   " _ b    1 _ 3  a on cube 2
  ba    _ a      _ 2    b on cube 1

Mix-up. Lay out the cubes and say the word. The children put them in order.
  Word  Lay out  Cubes
  "ab   a " b    2 1 3
  ba    a b      2 1

WORDS LEFT OUT
==============
None.
