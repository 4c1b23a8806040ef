# Notes

## Open questions about the spec
- **Do more words or more important words come first?** The spec asks for both. Here a plan is better
  if it spells more required words, then if its words' importance adds up to more, and then if it
  spells more words. So one word of importance 5 beats four of importance 1.
- **Is a capital the same unit as its small letter?** Here it isn't, since letters are kept as they
  were written. `Kato` needs a face with `K`, and the group `ny` doesn't cover `Ny`.
- **Does a word count twice if two lessons have it?** Here it counts once, at its highest
  importance, and is required if either lesson requires it.
- **Is a tone mark that stands beside its letter part of that letter?** Here only combining marks are.
  `ˊ`, `´` and `ʼ` each take a face, unless they're in a group. They could join the letter before them.
- **Should a spreadsheet's quotes and semicolons be understood?** Here they're letters, with no warning.
  `"ente",5` needs two faces with `"`, and `ente;5;required` is one long word that isn't required. They
  could be read as a spreadsheet means them, or refused.
- **May words go on a heading's line?** Here `Lesson 1: maama taata` is only a title, and in
  `Groups ny: aa`, all before the colon is only a label. Neither gets a warning.

## Rules that must always hold
1. If I'm told that a word can be spelled, each of its units gets a different cube, and that cube
   has the unit painted on it.
2. If I'm told that a word is left out, there's no way to spell it with these cubes.
3. No word goes missing: each is in its lessons' games, or among the words left out.
4. My letter groups and marks come out as I wrote them, and a mark is never parted from its letter.
5. Every required word that the plan can't spell is named before anything else.
6. I can paint the plan: it has as many cubes as I asked for, and at most six units on each.
7. Every game can be played with one child's cubes.

## Other rules
- A cube has six faces, and a face is read one way up: `n` never stands in for `u`.
- Two Unicode encodings of the same marked letter share a face, which is printed as first written.
- A word that's written with `|` in different places is a different word for each way that it's
  divided, and that's pointed out above the plan.
- A group holds for every lesson, wherever in the file it's listed.
- A line whose first word is `Lesson` is a heading if it has a colon before any comment. A `#` between
  a word and a number with a colon, as in `Lesson #1:`, doesn't begin one. A heading is printed whole.
- Words above the first heading make a lesson of their own.
- A list with no words is refused. So is a line with a control character, a word or a group with an
  invisible character such as a zero-width joiner, and a word with a unit that begins with a
  combining mark.
- Faces stay blank only if the words that fit have fewer than six different units. Otherwise a spare
  face gets one of those units.
- Every spellable word is in its lesson's "Build it". The other games have at most five rounds, and a
  game with none is left off.
- A word that reads the same in every order, such as `aa a`, gets no mix-up.
- "Change one" starts from a word that comes earlier in the list, and moves no other cube.
- The trials are shared among 16 runs. Each stops early once it spells every word that's short enough,
  but the others go on, so more trials can take longer even if a perfect plan has been found.
