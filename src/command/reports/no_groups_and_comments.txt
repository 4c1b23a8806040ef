CHECK THE WORD LIST BEFORE YOU PAINT
====================================
Line 1: no groups are listed. Write them on this line, after the colon.
Line 4: required comes after #, so it's only a comment.
Line 7: . in a. takes a face of its own. Take it out, or put it in a group.
Line 7: required comes after #, so it's only a comment.

PAINTING PLAN
=============
Paint one set for each child. Underline each face to show which way is
up, and write the cube's number small in a corner.

Cube 1:  a  m  .  (blank)  (blank)  (blank)
Cube 2:  a  m  .  (blank)  (blank)  (blank)
Cube 3:  a  m  .  (blank)  (blank)  (blank)

Lesson
======
Build it. Say the word, and the children build it.
  Word  Faces  Cubes
  aa    a a    1 2

Lesson 1: Family
================
Build it. Say the word, and the children build it.
  Word  Faces  Cubes
  ma    m a    1 2
  am    a m    1 2
  a.    a .    1 2

Left out of this lesson: mama
