!!!!!!!!!!!!!!!!!!!!!!!!!!!!!!!!!!!!!!!!!!!!!!!!!!!!!!!!!!!!!!!!!!!!!!!!
WARNING: this plan cannot spell 1 REQUIRED word.

  so  no cube has s

Repaint more faces, use more cubes, or require fewer words.
!!!!!!!!!!!!!!!!!!!!!!!!!!!!!!!!!!!!!!!!!!!!!!!!!!!!!!!!!!!!!!!!!!!!!!!!

LETTER CUBES
============
Words spelled           2 of 4
Required words spelled  0 of 1
Importance covered      3 of 7

CHECK THE WORD LIST BEFORE YOU PAINT
====================================
ny on cube 3 isn't one of this list's groups, so no word can use it.

FACES TO REPAINT
================
None.

PAINTING PLAN
=============
Paint one set for each child. Underline each face to show which way is
up, and write the cube's number small in a corner.

Cube 1:  m   t  (blank)  y        z        (blank)
Cube 2:  a   é  a        (blank)  (blank)  (blank)
Cube 3:  ny  o  (blank)  (blank)  (blank)  (blank)

Lesson 1: First words
=====================
Build it. Say the word, and the children build it.
  Word  Faces  Cubes
  mao   m a o  1 2 3
  té    t é    1 2

Fill the gap. Lay out the cubes and say the word. What is missing?
  Word  Lay out  Cubes  Answer
  mao   m _ o    1 _ 3  a on cube 2
  té    _ é      _ 2    t on cube 1

Mix-up. Lay out the cubes and say the word. The children put them in order.
  Word  Lay out  Cubes
  mao   a m o    2 1 3
  té    é t      2 1

Left out of this lesson: so, nya

WORDS LEFT OUT
==============
Word  Importance  Why
so    3 REQUIRED  no cube has s
nya   1           no cube has n
