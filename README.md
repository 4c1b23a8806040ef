# Letter cubes
This program is for teachers whose children learn to spell with a few wooden cubes each. You give it
your lessons' words, and it chooses what to paint on each side, or face, of each cube, so that the cubes
spell as many of the words as possible. It prints a report with a painting plan, spelling games for each
lesson, and the words left out.

## Your first plan
Type your words in a plain text file, one on each line. This is examples/first-term.txt:

    # These letters are taught together, and share one face.
    Groups: aa ny

    Lesson 1: Family
    maama 5 required
    taata 5 required
    baaba 3
    nyabo 2
    omwana

The `Groups` line lists letters that you teach as one, and a `Lesson` line with a colon begins each lesson.
The number after a word is its importance, and `required` marks a word that you can't do without.

In this project's folder, build the program, which you only need to do once. Then ask for a plan for
four cubes:

    stet build -o tmp/letter-cubes
    tmp/letter-cubes examples/first-term.txt --cubes 4

After a count of the words that it spells, the report tells you what to paint:

    PAINTING PLAN
    =============
    Paint one set for each child. Underline each face to show which way is
    up, and write the cube's number small in a corner.

    Cube 1:  m   aa  a  t  b   o
    Cube 2:  m   aa  a  t  b   o
    Cube 3:  m   aa  a  b  ny  o
    Cube 4:  aa  a   t  b  ny  o

Each lesson then gets up to four games, called "Build it", "Fill the gap", "Mix-up" and "Change one".
In this one, a child builds `nyabo` with `ny` on cube 3, `a` on cube 1, `b` on cube 2 and `o` on cube 4:

    Lesson 1: Family
    ================
    Build it. Say the word, and the children build it.
      Word   Faces     Cubes
      maama  m aa m a  1 2 3 4
      taata  t aa t a  1 2 4 3
      baaba  b aa b a  1 2 3 4
      nyabo  ny a b o  3 1 2 4

The report ends with the words that these cubes can't spell, and says why:

    WORDS LEFT OUT
    ==============
    Word    Importance  Why
    omwana  1           needs 6 cubes

If any of those is required, a warning at the very top of the report names it too.

Keep the report that you paint from. The same list and options always give the same plan, but any change
to the list may give quite another. This command saves the report in a file:

    tmp/letter-cubes examples/first-term.txt --cubes 4 > tmp/first-report.txt

## Faces, units and remarks
- A **face** is one of a cube's six sides.
- A **unit** is what's painted on one face. It's a single letter with any marks that are joined to it, such
  as `m` or `á`, or a **group** of letters that you teach as one, such as `ny`. The cubes can spell a word
  only if each of its units gets a different cube, so `maama`, which is `m aa m a`, takes four.
- A **remark** is a line in the report that points out a likely slip in your files. Remarks come above the
  plan, under CHECK THE WORD LIST BEFORE YOU PAINT. They change neither the plan nor the exit code.

## Writing the word list
Save the list as plain text, in UTF-8. Its lines may end in a line feed, a carriage return, or the two
together (CR LF). There's a longer list in examples/luganda.txt.

- Each line has one word. After it may come its importance, from 1 (the default) to 1000000, and
  `required`. Spaces, tabs, commas or semicolons separate them, and groups too. `#` begins a comment.
- The program puts required words first, then total importance, and then the number of words.
- Groups are found from the left, longest first. To choose for yourself, put `|` between two letters:
  with the groups `nn` and `ny`, `en|nyama` is `e n ny a m a`.
- A list with a group written `(blank)` is refused, since that stands for a blank face.
- Letters are kept as you wrote them, so `a`, `A` and `á` need different faces. An apostrophe, a full
  stop or a tone mark that stands beside its letter (`ˊ`) needs a face too, unless it's in a group. Each
  such face gets a remark. If you do want it, list it alone as a group: `Groups: ˊ`.
- Letters that are joined by a tie bar need a group, as in `Groups: k͡p`. Without one, the bar is painted with
  the first letter alone, and there's no remark.
- Words on a heading's line are only its title, so `Lesson 1: maama taata` adds no words. Whatever
  stands between `Groups` and its colon is only a label, so `Groups ny: aa` lists just `aa`.
- Other slips get a remark too, such as a heading with no word under it, a `Groups` line that lists none,
  a `required` that comes after a word's `#`, or `Nyabo` when only `ny` is a group.

You can also save the list from a spreadsheet.
- Delete any top row of column names first, since it's read like any other line: `Word,Required` makes
  `Word` a required word.
- Empty cells before or after a heading aren't printed. What's between its cells is, so a heading that's
  spread over two may come out as `Lesson 1:;Family`.
- A quoted cell is read as if its quotes weren't there, so a comma or a `#` in it means what it always
  does. It opens with `"` at the line's start or right after a comma, semicolon or tab, and closes with
  `"` right before one of those or the end of the same line. Quotes inside it come in pairs, and each
  pair stands for one. Any other `"` is an ordinary character. So within a line, a space beside a quote
  stops it from quoting: `"ente" 5` keeps its quotes, which get a remark, and `"ente", "5"` is refused.

## Using cubes that are already painted
When your list grows, give the report that you saved above as `--painted`, and say how many faces you're
willing to repaint. The list in examples/second-term.txt adds `soma`, `laba` and `lima`:

    tmp/letter-cubes examples/second-term.txt --painted tmp/first-report.txt --repaint 3

The new report is about the cubes after repainting. Just above the plan, it lists each change, any new
cubes, and the words gained and lost:

    FACES TO REPAINT
    ================
    On cube 1, paint i over aa.
    On cube 2, paint s over o.
    On cube 4, paint l over aa.
    Words gained: soma, laba, lima

- A larger `--cubes` adds new cubes after yours, and they don't count as repainting. A smaller one is refused.
- Plans are ranked as usual, and then by fewest changes. But a required word that your cubes spell is
  never given up, even for other required words. Other words may be.
- Painting a blank counts as a change. A cube's blanks are used, from the left, before any of its faces
  is covered, and no face is made blank. Undoing any one change would lose a word.
- Choosing differently which cube becomes which, new cubes included, never gives the same cubes in fewer
  changes.
- With `--repaint 1` and no new cubes, you get the best plan there is, whatever `--trials` says.

If you have no report, type your cubes in a file, as in examples/typed-cubes.txt:

    Cube 1: m t (blank) ny
    Cube 2: aa a
    Cube 3: m t b
    Cube 4: a o

With no `--repaint`, you get the games for your cubes as they are:

    tmp/letter-cubes examples/first-term.txt --painted examples/typed-cubes.txt

- Number the cubes 1, 2, 3 and so on, up to 64. Each has up to six faces, written as a `Groups` line's
  groups are. `(blank)` is a blank face, as are any that are missing at the end.
- If the next line after a cube's begins with `Cube`, in any case and after any spaces, but is mistyped, as
  `Cube 3 m` is, the file is refused. Empty lines and comments between them don't count. All other lines are
  ignored, so a last cube is still lost if it's typed `Cub 3: m`, or mistyped under a line of other text.
- Type each face in the list's own case. If the list has `m`, a face typed `M` is no use to it, and may be
  painted over with no remark.
- A face may be repeated, or be in no word. One of several letters that isn't a listed group gets a
  remark, since no word can use it. One such as `7` or `-` that's in no word doesn't.

## Saving paper
Add `--short` to any command for a short report:

    tmp/letter-cubes examples/luganda.txt --short

This prints the painting plan, and then each lesson with "Build it" as its only game, and any words left out
of it. What's kept reads as it does in the full report, with the same cubes and rows, and the exit code and
messages are the same too. You can give it back as `--painted`.

The warning, all the remarks, and the lines for each face that changes and each new cube still come above
the plan. The rest is only in the full report, including the words that repainting gains and loses.

## Options and exit codes
| Option | Default | Meaning |
|-|-|-|
| `-c`, `--cubes N` | 6, or as many as are painted | Each child has N cubes, from 1 to 64. |
| `--trials N` | 20000000 | The program tries N small changes to its plans. More may find a better plan. |
| `--seed N` | 1 | Another number may find another plan. |
| `--painted FILE` | | The file has the cubes that you already have. |
| `--repaint N` | 0 | Up to N of their faces may change, from 0 to 384. It needs `--painted`. |
| `--short` | | The report is short, to save paper. |

Give `-` as one of the files to read standard input. The exit code is 0 if every required word is spelled,
1 if one isn't (the whole report is still printed), 2 for a mistake in a file or the options, and
3 if the report couldn't be written. A closed pipe, as after `| head`, ends it quietly with 141.

## Limits
- The plan is the best that the program found, and a better one may exist.
- A higher `--repaint` may find a slightly worse plan than a lower one does.
- A few thousand words on up to ten cubes usually take a few seconds. With more than 16 cubes or 62
  different units, a large list takes about ten times as long.
- Each marked letter and each capital is a unit of its own, so many marks and capitals on many cubes can take
  minutes, with no sign of progress. So can repainting 64 cubes for a dictionary or a list of very long
  words. A lower `--trials` is quicker.

## What's proved, checked and tested
A rule that's proved holds for every list. One that's only tested has held for all the lists that were tried.

**These rules are checked on every run,** and the program stops if a check fails:
- A word counts as spelled only if each unit has a different cube with that unit painted on it.
- A word is left out only if it's too long, or some of its units share too few of the painted cubes.
- No cube has more than six units.
- No more painted faces change than were allowed, and none is made blank.
- No other choice of which cube becomes which would give the plan's cubes in fewer changes.
- A repainted plan ranks no lower than the cubes as given, and spells every required word that they do.

**These rules are proved,** for runs that get past those checks. They're about what the program works out.
Reading your files and options, and printing the report, are only tested.
- A word counts as spelled exactly when some arrangement of the cubes spells it.
- The words left out, overall and in each lesson, are exactly those that can't be spelled. The warning has
  exactly the required ones among them.
- Each reason for leaving a word out is true, counts included, and shows that the word can't be spelled.
  That each cube that it names really has one of the units is only tested.
- Every lesson gets a section, in order, and its "Build it" has exactly its spellable words. Every round of
  every game can be played with one set of the plan's cubes. A mix-up never already reads as its word, and
  "Change one" moves no other cube.
- No word is dropped. Each is in some lesson, is at least as important as its line says, and is required if
  its line says so.
- No word is respelled. Its text is as you wrote it, less any `|`, and its faces have the same letters and
  marks.
- A unit of a word gets a remark if it doesn't begin with a letter and isn't one of your groups.
- A short report, like a full one, prepares the warning with every missing required word, and the section
  with every remark, before it comes to the plan. That it prints them is only tested.
- The plan has as many cubes as you asked for.
- The changes listed are exactly the painted faces that differ, by cube and then by place. The words gained
  are exactly those that can be spelled only with the new plan, and the words lost only with the old.

**These rules are only tested:**
- A list means the same with any separators, quoting and line endings.
- Each line is rightly read as a word, a heading or a comment, and split into its fields. A word is in the
  lesson that it was written under, and is no more important or required than its lines say.
- A word is rightly divided into units, a mark is never parted from its letter, and invisible characters
  are refused.
- A unit that's neither a letter nor a group gets just one remark, at its first line, and no other unit gets
  that remark. Other likely slips, such as empty lessons, get theirs, and the remarks come in order.
- The games other than "Build it" get rounds, and use the right words.
- The printed text and the exit codes are right, and the warning comes first.
- The plans are good. The program is compared with trying every plan on two cubes, and has to find a
  perfect plan for larger lists that are known to have one.
- Painted cubes are read rightly, and reading them keeps the list's words, faces and remarks. Any report can
  be given back for the same cubes and games.
- A short report is the full one cut down, with the same warning, remarks, cubes, "Build it" rows, exit code
  and messages.
- Blanks are used first, undoing a change loses a word, new cubes are filled, and one change is the best
  there is. One and two changes are compared with trying them all, on a few cubes, and so is the choice of
  which cube becomes which.

## For programmers
NOTES.md has the rules that must always hold, and the finer ones that this page leaves out.

### How the search works
Each unit has a bitmask of the cubes that it's on, and src/matching.stet matches a word's units to
different cubes. src/search.stet swaps and repaints faces by simulated annealing, on all cores. After
each trial, a tracker rechecks only the words that the changed faces could affect.

- src/lane_tracker.stet rechecks them 64 at a time, with one word in each lane of a vector. It counts
  cubes for short words (src/hall.stet), and matches longer ones greedily (src/greedy.stet).
- src/watch_tracker.stet rechecks them one at a time. It's used for more than 16 cubes or 62 different
  units. It also takes short lists and lists of very long words on more than 8 cubes, since it's quicker
  for those.

The default 20 million trials take this long, on four cores with AVX-512, for Luganda-like courses such
as the one that `python3 test/course.py 1000` prints. With only AVX2 they take 2 to 4.5 times as long.

| Words | 6 cubes | 8 cubes | 10 cubes | Memory |
|-|-|-|-|-|
| 1,000 | 0.4 s | 0.8 s | 1.1 s | 3.4 MB |
| 2,000 | 0.3 s | 0.9 s | 1.5 s | 4.2 MB |
| 3,000 | 0.3 s | 0.8 s | 1.7 s | 4.7 MB |

For painted cubes, src/repaint_search.stet tries every single change, and then anneals with the same
trackers, within the limit on changes. One trial in a thousand paints all that a missing word lacks
(src/leaps.stet), which finds changes that only help together. Last, it chooses afresh which cube becomes
which, if that saves changes. For 3,000 words on 8 cubes all that takes about 2 s. What the two searches
share is in src/annealing.stet and src/layout.stet.

### What's proved of the search
These rules are proved of its parts, if they're told rightly which cubes each unit is on. The longer proofs
are in src/proofs/.
- The matcher gives each unit a different one of its cubes, or else finds a true shortage: some units
  that have too few cubes between them.
- The vector code passes a word exactly when it has no shortage. For long words it may say that it's
  unsure instead. That a word with no shortage can be spelled is Hall's theorem, which isn't proved here.
- The search remembers the moves that it refused, so as to skip them. A refusal is never held against a
  move that makes a different plan, and clearing that memory leaves nothing in it.

It's only tested that words are laid out rightly for the vector code, that a tracker rechecks the right words
and keeps the right totals, and that a move is skipped only if its trial would refuse it. A slip there gives
a worse plan, and not a false report. Both trackers are compared with rechecking every word, and the search
with a plain one, on importances up to 1000000 and on each side of the limits on cubes and units.

### Where the tests are
`stet prove --thorough` proves the claims, and `stet test --thorough --scripts` runs all the tests.
- src/command/ runs the whole command, with a file for each subject. The reports that it expects are in
  src/command/reports/, and src/command/drawn.tests tries generated lists and options.
- src/printed.tests reads generated reports as a teacher would, plays every game, and checks every reason.
  src/spreadsheet.tests saves generated lists with every separator, quoting and line ending.
- test/real_size.py, test/repaint.py and test/short.py check the built program's report, repainting and
  short report, on up to 20,000 words and 64 cubes.
- test/same_plans.py checks that the two trackers find the same plans, and test/same_reports.py that the
  reports for the nine courses above haven't changed.
- test/readme.py runs this page's examples, and checks what they're shown to print.
