!!!!!!!!!!!!!!!!!!!!!!!!!!!!!!!!!!!!!!!!!!!!!!!!!!!!!!!!!!!!!!!!!!!!!!!!
WARNING: this plan cannot spell 1 REQUIRED word.

  n  no cube has n

First try another --seed, or more --trials.
Use more cubes, or require fewer words.
!!!!!!!!!!!!!!!!!!!!!!!!!!!!!!!!!!!!!!!!!!!!!!!!!!!!!!!!!!!!!!!!!!!!!!!!

PAINTING PLAN
=============
Paint one set for each child. Underline each face to show which way is
up, and write the cube's number small in a corner.

Cube 1:  a  e  i  o  u  m

Lesson
======
Build it. Say the word, and the children build it.
  Word  Faces  Cubes
  a     a      1
  e     e      1
  i     i      1
  o     o      1
  u     u      1
  m     m      1

Left out of this lesson: n, k
