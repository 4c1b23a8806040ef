!!!!!!!!!!!!!!!!!!!!!!!!!!!!!!!!!!!!!!!!!!!!!!!!!!!!!!!!!!!!!!!!!!!!!!!!
WARNING: this plan cannot spell 1 REQUIRED word.

  anyá  needs 3 cubes

Use more cubes, or require fewer words.
!!!!!!!!!!!!!!!!!!!!!!!!!!!!!!!!!!!!!!!!!!!!!!!!!!!!!!!!!!!!!!!!!!!!!!!!

LETTER CUBES
============
Words spelled           1 of 2
Required words spelled  0 of 1
Importance covered      3 of 4

PAINTING PLAN
=============
Paint one set for each child. Underline each face to show which way is
up, and write the cube's number small in a corner.

Cube 1:  ny  a  (blank)  (blank)  (blank)  (blank)
Cube 2:  ny  a  (blank)  (blank)  (blank)  (blank)

Lesson
======
Build it. Say the word, and the children build it.
  Word  Faces  Cubes
  nya   ny a   1 2

Fill the gap. Lay out the cubes and say the word. What is missing?
  Word  Lay out  Cubes  Answer
  nya   ny _     1 _    a on cube 2

Mix-up. Lay out the cubes and say the word. The children put them in order.
  Word  Lay out  Cubes
  nya   a ny     2 1

Left out of this lesson: anyá

WORDS LEFT OUT
==============
Word  Importance  Why
anyá  1 REQUIRED  needs 3 cubes
