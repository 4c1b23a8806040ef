CHECK THE WORD LIST BEFORE YOU PAINT
====================================
Line 2: Lesson was read as a word to spell. A heading needs a colon, before any comment.
Line 3: Ny in Nya isn't one unit. List it as a group if it should be.

PAINTING PLAN
=============
Paint one set for each child. Underline each face to show which way is
up, and write the cube's number small in a corner.

Cube 1:  N  y  a  ny  (blank)  (blank)
Cube 2:  N  y  a  ny  (blank)  (blank)
Cube 3:  N  y  a  ny  (blank)  (blank)

Lesson
======
Build it. Say the word, and the children build it.
  Word  Faces  Cubes
  Nya   N y a  1 2 3
  nya   ny a   1 2

Left out of this lesson: Lesson
