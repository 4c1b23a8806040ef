LETTER CUBES
============
Words spelled           1 of 1
Required words spelled  0 of 0
Importance covered      1 of 1

CHECK THE WORD LIST BEFORE YOU PAINT
====================================
Line 1: this lesson has no words. Write each word on its own line, under the heading.
Line 3: ng’ in ng’o. isn't one unit. List it as a group if it should be.
Line 3: ’ in ng’o. takes a face of its own. Take it out, or put it in a group.
Line 3: . in ng’o. takes a face of its own. Take it out, or put it in a group.
Line 6: ng’ in ng’o. isn't one unit. List it as a group if it should be.
Line 7: this lesson has no words. Write each word on its own line, under the heading.
No word uses the group ng'.

PAINTING PLAN
=============
Paint one set for each child. Underline each face to show which way is
up, and write the cube's number small in a corner.

Cube 1:  n  g  ’  o  .  (blank)
Cube 2:  n  g  ’  o  .  (blank)
Cube 3:  n  g  ’  o  .  (blank)
Cube 4:  n  g  ’  o  .  (blank)
Cube 5:  n  g  ’  o  .  (blank)

Lesson 1: maama taata
=====================
There are no games, as this lesson has no word that the cubes can spell.

Lesson 2: Animals
=================
Build it. Say the word, and the children build it.
  Word   Faces      Cubes
  ng’o.  n g ’ o .  1 2 3 4 5

Fill the gap. Lay out the cubes and say the word. What is missing?
  Word   Lay out    Cubes      Answer
  ng’o.  n g ’ _ .  1 2 3 _ 5  o on cube 4

Mix-up. Lay out the cubes and say the word. The children put them in order.
  Word   Lay out    Cubes
  ng’o.  . ’ g n o  5 3 2 1 4

Lesson 3: Again
===============
Build it. Say the word, and the children build it.
  Word   Faces      Cubes
  ng’o.  n g ’ o .  1 2 3 4 5

Fill the gap. Lay out the cubes and say the word. What is missing?
  Word   Lay out    Cubes      Answer
  ng’o.  n g ’ o _  1 2 3 4 _  . on cube 5

Mix-up. Lay out the cubes and say the word. The children put them in order.
  Word   Lay out    Cubes
  ng’o.  n g o . ’  1 2 4 5 3

Lesson 4: Food
==============
There are no games, as this lesson has no word that the cubes can spell.

WORDS LEFT OUT
==============
None.
