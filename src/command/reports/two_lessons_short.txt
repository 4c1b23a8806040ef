PAINTING PLAN
=============
Paint one set for each child. Underline each face to show which way is
up, and write the cube's number small in a corner.

Cube 1:  m  aa  a  t  e  (blank)
Cube 2:  m  aa  a  t  e  (blank)
Cube 3:  m  aa  a  t  e  (blank)
Cube 4:  m  aa  a  t  e  (blank)

Lesson 1: Family
================
Build it. Say the word, and the children build it.
  Word   Faces     Cubes
  maama  m aa m a  1 2 3 4
  taata  t aa t a  1 2 3 4

Lesson 2: Food
==============
Build it. Say the word, and the children build it.
  Word   Faces     Cubes
  tema   t e m a   1 2 3 4
  maama  m aa m a  1 2 3 4

Left out of this lesson: amata
