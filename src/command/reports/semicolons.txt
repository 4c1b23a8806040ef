!!!!!!!!!!!!!!!!!!!!!!!!!!!!!!!!!!!!!!!!!!!!!!!!!!!!!!!!!!!!!!!!!!!!!!!!
WARNING: this plan cannot spell 1 REQUIRED word.

  ente  needs 4 cubes

Use more cubes, or require fewer words.
!!!!!!!!!!!!!!!!!!!!!!!!!!!!!!!!!!!!!!!!!!!!!!!!!!!!!!!!!!!!!!!!!!!!!!!!

LETTER CUBES
============
Words spelled           1 of 2
Required words spelled  0 of 1
Importance covered      2 of 7

PAINTING PLAN
=============
Paint one set for each child. Underline each face to show which way is
up, and write the cube's number small in a corner.

Cube 1:  e  t  (blank)  (blank)  (blank)  (blank)
Cube 2:  e  t  (blank)  (blank)  (blank)  (blank)
Cube 3:  e  t  (blank)  (blank)  (blank)  (blank)

Lesson
======
Build it. Say the word, and the children build it.
  Word  Faces  Cubes
  te    t e    1 2

Fill the gap. Lay out the cubes and say the word. What is missing?
  Word  Lay out  Cubes  Answer
  te    t _      1 _    e on cube 2

Mix-up. Lay out the cubes and say the word. The children put them in order.
  Word  Lay out  Cubes
  te    e t      2 1

Left out of this lesson: ente

WORDS LEFT OUT
==============
Word  Importance  Why
ente  5 REQUIRED  needs 4 cubes
