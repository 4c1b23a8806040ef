# Notes

## Open questions about the spec
None.

## Rules that must always hold
1. If I'm told that a word can be spelled, each of its units gets a different cube, and that cube
   has the unit painted on it.
2. If I'm told that a word is left out, there's no way to spell it with these cubes.
3. No word goes missing: each is in its lessons' games, or among the words left out.
4. My letter groups and marks come out as I wrote them, and a mark is never parted from its letter.
5. Every required word that the plan can't spell is named before anything else.
6. I can paint the plan: it has as many cubes as I asked for, and at most six units on each.
7. Every game can be played with one child's cubes.
8. I'm never told to paint a face that's neither a letter nor one of my groups, unless a remark above
   the plan names it.
9. A list gives the same report whether its fields are separated by spaces, tabs, commas or
   semicolons, whether or not its cells are quoted, and whether its lines end in LF, CR LF or CR.
   The two limits on this are in README.md.
10. No more of my faces change than I allowed. Each change is listed, and every other face stays in
    its place on its cube.
11. Repainting never leaves me a worse plan, or costs me a required word that my cubes already spell.
12. Any report, given back as `--painted` with the same list, gives the same cubes and the same games.
13. With the same list and options, the short report has the same cubes and the same "Build it" rows
    as the full one.
14. I'm never told to repaint more faces than it takes to get the plan's cubes, whichever of my cubes
    or the new ones becomes which. A cube's faces may be in any order, and none is made blank.
15. A short report has every warning and remark that the full one has.
16. Every reason for leaving a word out is true, counts included.

## Other rules
- A cube has six faces, and a face is read one way up: `n` never stands in for `u`.
- Two Unicode encodings of the same marked letter share a face, which is printed as first written.
- A word that's written with `|` in different places is a different word for each way that it's
  divided, and that's pointed out above the plan.
- A word that's in two lessons counts once, at its highest importance, and is required if either
  lesson requires it.
- Only a combining mark is part of its letter. A tone mark that stands beside it, such as `ˊ`, takes a
  face unless it's in a group.
- A unit that isn't a listed group and doesn't begin with a letter is pointed out once, at the first
  line that has it, with the word as it's written there. Modifier letters, such as `ˊ` and `ʼ`, don't
  count as letters.
- A heading with no word under it is pointed out, and its lesson still gets a section.
- Remarks that begin with `Line` come first, in the order of their lines. On one line, a remark about
  the word comes before those about its units, which go from the left, and one about its comment comes
  last. No remark changes the plan or the exit code.
- Each `Groups` line that lists no groups is pointed out.
- A word's line that doesn't require it is pointed out if its comment has `required` as a whole field, in
  any case, even if another line requires the word. The comment is all that follows the first `#`.
- A group holds for every lesson, wherever in the file it's listed.
- A line whose first word is `Lesson` is a heading if it has a colon before any comment. A `#` between
  a word and a number with a colon, as in `Lesson #1:`, doesn't begin one. A heading is printed whole,
  less any commas, semicolons and spaces at its ends.
- Words above the first heading make a lesson of their own.
- A list with no words is refused. So is a line with a control character, a word or a group with an
  invisible character such as a zero-width joiner, and a word with a unit that begins with a
  combining mark.
- A list with a group written `(blank)` is refused, whether or not a word uses it. Only that very
  spelling is, so `(Blank)` is an ordinary group.
- A new cube's faces stay blank only if the words that fit have fewer than six different units.
  Otherwise a spare face gets one of those units.
- Every spellable word is in its lesson's "Build it". The other games have at most five rounds, and a
  game with none is left off.
- A word that reads the same in every order, such as `aa a`, gets no mix-up.
- "Change one" starts from a word that comes earlier in the list, and moves no other cube.
- The trials are shared among 16 runs. Each stops early once it spells every word that's short enough,
  but the others go on, so more trials can take longer even if a perfect plan has been found.
  When repainting, a run goes on past a perfect plan while one with fewer changes might exist.
- In a file of painted cubes, `Cube2:` counts as `Cube 2:` does. A cube's line has to be UTF-8 with no
  control character, even in its comment, but a line that's ignored may hold anything.
- In looking for a mistyped cube after a cube's line, a spreadsheet's row of empty cells counts as an
  empty line, and a cell's quotes don't count.
- A painted face that the list doesn't have is printed as it's first written among the cubes.
- Rule 8 is about faces that are still to be painted. An already painted face such as `7` or `-` that's
  in no word isn't pointed out.
- The remarks about painted faces are about the cubes as given, so a face that's to be painted over is
  still pointed out. A face has several letters if a word would need a group to fit it on one face.
- Once a cube's blanks are used up, a repeated face is covered first, and then one that's in no word
  that fits.
- If every missing required word is too long, the warning's only advice is more cubes or fewer required
  words. Otherwise it first suggests another `--seed` or more `--trials`, unless all the cubes were given
  and `--repaint` is below 2, when neither could help.
- A reason such as `needs g 3 times` counts all of the word's units that are `g`, and not a `g` in a group.
