LETTER CUBES
============
Words spelled           3 of 3
Required words spelled  1 of 1
Importance covered      9 of 9

FACES TO REPAINT
================
None.

PAINTING PLAN
=============
Paint one set for each child. Underline each face to show which way is
up, and write the cube's number small in a corner.

Cube 1:  l   s        (blank)  (blank)  (blank)  (blank)
Cube 2:  a   (blank)  (blank)  (blank)  (blank)  (blank)
Cube 3:  b   (blank)  (blank)  (blank)  (blank)  (blank)
Cube 4:  a   (blank)  (blank)  (blank)  (blank)  (blank)
Cube 5:  ny  (blank)  (blank)  (blank)  (blank)  (blank)

Lesson #1: Doing
================
Build it. Say the word, and the children build it.
  Word  Faces    Cubes
  laba  l a b a  1 2 3 4
  saba  s a b a  1 2 3 4

Fill the gap. Lay out the cubes and say the word. What is missing?
  Word  Lay out  Cubes    Answer
  saba  s a _ a  1 2 _ 4  b on cube 3
  laba  l a _ a  1 2 _ 4  b on cube 3

Mix-up. Lay out the cubes and say the word. The children put them in order.
  Word  Lay out  Cubes
  saba  a a s b  2 4 1 3
  laba  l b a a  1 3 2 4

Change one. Build the word. The children change one cube to make the new word.
  Word  Faces    Cubes    New word  Answer
  laba  l a b a  1 2 3 4  saba      turn cube 1 to s

Lesson #2: More
===============
Build it. Say the word, and the children build it.
  Word   Faces     Cubes
  nyaba  ny a b a  5 2 3 4
  laba   l a b a   1 2 3 4

Fill the gap. Lay out the cubes and say the word. What is missing?
  Word   Lay out  Cubes    Answer
  laba   l a b _  1 2 3 _  a on cube 4
  nyaba  _ a b a  _ 2 3 4  ny on cube 5

Mix-up. Lay out the cubes and say the word. The children put them in order.
  Word   Lay out   Cubes
  laba   a b l a   2 3 1 4
  nyaba  a ny a b  4 5 2 3

Change one. Build the word. The children change one cube to make the new word.
  Word   Faces     Cubes    New word  Answer
  saba   s a b a   1 2 3 4  nyaba     swap cube 1 for ny on cube 5
  nyaba  ny a b a  5 2 3 4  laba      swap cube 5 for l on cube 1

WORDS LEFT OUT
==============
None.
