# Notes

## Rules that must always hold
1. Every word that I'm told can be spelled, and every round of every game, can be laid out with one
   child's cubes: each unit gets a different cube, and that cube has the unit painted on it.
2. If I'm told that a word is left out, there's no way to spell it with these cubes, and the reason is
   true. A count such as `needs g 3 times` is of all the word's units that are `g`, and not a `g` in a group.
3. No word goes missing: each is in its lessons' games, or among the words left out.
4. My letter groups and marks come out as I wrote them, and a mark is never parted from its letter.
5. Every required word that the plan can't spell is named before anything else.
6. I can paint the plan: it has as many cubes as I asked for, and at most six units on each.
7. A face that I still have to paint is a letter or one of my groups, unless a remark above the plan
   names it. One that's painted already and is in no word, such as `7` or `-`, needs no remark.
8. A list gives the same report whether its fields are separated by spaces, tabs, commas or
   semicolons, whether or not its cells are quoted, and whether its lines end in LF, CR LF or CR.
   README.md gives the two limits on this: a heading spread over two cells, and a space beside a quote.
9. No more of my faces change than I allowed, nor more than it takes to get the plan's cubes, whichever
   of my cubes or the new ones becomes which, and with a cube's faces in any order. Each change is
   listed, no face is made blank, and every other face stays in its place on its cube.
10. Repainting never leaves me a worse plan, or costs me a required word that my cubes already spell.
11. Any report, given back as `--painted` with the same list, gives the same cubes and the same games.
12. With the same list and options, a short report has the same warning, remarks, cubes and "Build it"
    rows as the full one.

## Other rules
### The word list
- A line whose first word is `Lesson` is a heading if it has a colon before any comment. A `#` between
  a word and a number with a colon, as in `Lesson #1:`, doesn't begin one. A heading's comment is
  printed with it.
- Words above the first heading make a lesson of their own.
- A group holds for every lesson, wherever in the file it's listed.
- A word that's in two lessons counts once, at its highest importance, and is required if either
  lesson requires it.
- A word that's written with `|` in different places is a different word for each way that it's
  divided, and gets a remark.
- Two Unicode encodings of the same marked letter share a face. It's printed as it's first written in
  the list, or among the painted cubes if the list doesn't have it.
- A list with no words is refused. So is a line with a control character, a word or a group with an
  invisible character such as a zero-width joiner, and a word with a unit that begins with a
  combining mark.

### Remarks
- Remarks that begin with `Line` come first, in the order of their lines. On one line, a remark about
  the word comes before those about its units, which go from the left, and one about its comment comes
  last.
- A unit that isn't a listed group and doesn't begin with a letter gets one remark, at the first line
  that has it, with the word as it's written there. Modifier letters, such as `ˊ` and `ʼ`, don't count
  as letters.
- A `required` in a word's comment gets a remark only if it's a whole field, in any case, and that line
  doesn't require the word, whether or not another does. The comment is all that follows the first `#`.
- The remarks about painted faces are about the cubes as given, so they include a face that's to be
  painted over. A face has several letters if a word would need a group to fit it on one face.

### Painted cubes
- `Cube2:` counts as `Cube 2:` does. A cube's line has to be UTF-8 with no control character, even in
  its comment, but a line that's ignored may hold anything.
- In looking for a mistyped cube after a cube's line, a spreadsheet's row of empty cells counts as an
  empty line, and a cell's quotes don't count.
- Once a cube's blanks are used up, a repeated face is covered first, and then one that's in no word
  that fits.

### The plan and the warning
- A face is read one way up: `n` never stands in for `u`.
- A new cube's faces stay blank only if the words that fit have fewer than six different units.
  Otherwise a spare face gets one of those units.
- The trials are shared among 16 runs. Each stops early once it spells every word that's short enough,
  but the others go on, so more trials can take longer even if a perfect plan has been found.
  When repainting, a run goes on past a perfect plan while one with fewer changes might exist.
- If every missing required word is too long, the warning's only advice is more cubes or fewer required
  words. Otherwise it first suggests another `--seed` or more `--trials`, unless all the cubes were given
  and `--repaint` is below 2, when neither could help.

### Games
- The games other than "Build it" have at most five rounds, and a game with none is left off.
- A word that reads the same in every order, such as `aa a`, gets no mix-up.
- "Change one" starts from a word that comes earlier in the list.
