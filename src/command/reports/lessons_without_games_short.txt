CHECK THE WORD LIST BEFORE YOU PAINT
====================================
Line 3: this lesson has no words. Write each word on its own line, under the heading.
No word uses the group ny.

PAINTING PLAN
=============
Paint one set for each child. Underline each face to show which way is
up, and write the cube's number small in a corner.

Cube 1:  m  a  (blank)  (blank)  (blank)  (blank)
Cube 2:  m  a  (blank)  (blank)  (blank)  (blank)

Lesson
======
Build it. Say the word, and the children build it.
  Word  Faces  Cubes
  ma    m a    1 2

Lesson 1: Revision
==================
There are no games, as this lesson has no word that the cubes can spell.

Lesson 2: Food
==============
There are no games, as this lesson has no word that the cubes can spell.

Left out of this lesson: amata
