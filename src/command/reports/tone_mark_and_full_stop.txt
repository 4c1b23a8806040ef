LETTER CUBES
============
Words spelled           4 of 4
Required words spelled  0 of 0
Importance covered      4 of 4

CHECK THE WORD LIST BEFORE YOU PAINT
====================================
Line 2: ˊ in baˊla takes a face of its own. Take it out, or put it in a group.
Line 3: . in laˊ. takes a face of its own. Take it out, or put it in a group.

PAINTING PLAN
=============
Paint one set for each child. Underline each face to show which way is
up, and write the cube's number small in a corner.

Cube 1:  b  a  ˊ  l  .  -
Cube 2:  b  a  ˊ  l  .  -
Cube 3:  b  a  ˊ  l  .  -
Cube 4:  b  a  ˊ  l  .  -
Cube 5:  b  a  ˊ  l  .  -

Lesson
======
Build it. Say the word, and the children build it.
  Word   Faces      Cubes
  baˊla  b a ˊ l a  1 2 3 4 5
  laˊ.   l a ˊ .    1 2 3 4
  ba-la  b a - l a  1 2 3 4 5
  la.    l a .      1 2 3

Fill the gap. Lay out the cubes and say the word. What is missing?
  Word   Lay out    Cubes      Answer
  baˊla  b a ˊ _ a  1 2 3 _ 5  l on cube 4
  laˊ.   l a ˊ _    1 2 3 _    . on cube 4
  ba-la  b a - l _  1 2 3 4 _  a on cube 5
  la.    l _ .      1 _ 3      a on cube 2

Mix-up. Lay out the cubes and say the word. The children put them in order.
  Word   Lay out    Cubes
  baˊla  a ˊ a b l  5 3 2 1 4
  laˊ.   l ˊ . a    1 3 4 2
  ba-la  - a l a b  3 2 4 5 1
  la.    . a l      3 2 1

Change one. Build the word. The children change one cube to make the new word.
  Word   Faces      Cubes      New word  Answer
  baˊla  b a ˊ l a  2 3 1 4 5  ba-la     turn cube 1 to -

WORDS LEFT OUT
==============
None.
