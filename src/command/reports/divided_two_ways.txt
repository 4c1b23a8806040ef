CHECK THE WORD LIST BEFORE YOU PAINT
====================================
ennya counts as 2 words: e n ny a, and e nn y a. If it's one, put | in the same places.

PAINTING PLAN
=============
Paint one set for each child. Underline each face to show which way is
up, and write the cube's number small in a corner.

Cube 1:  e  n  ny  a  nn  y
Cube 2:  e  n  ny  a  nn  y
Cube 3:  e  n  ny  a  nn  y
Cube 4:  e  n  ny  a  nn  y
Cube 5:  e  n  ny  a  nn  y

Lesson
======
Build it. Say the word, and the children build it.
  Word   Faces     Cubes
  ennya  e n ny a  1 2 3 4
  ennya  e nn y a  1 2 3 4

Lesson 2: Again
===============
Build it. Say the word, and the children build it.
  Word   Faces     Cubes
  ennya  e n ny a  1 2 3 4
