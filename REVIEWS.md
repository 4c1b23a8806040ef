# Reviews

## 2027-01-08, at c770a35
**No bug found.** Five gaps that README.md or NOTES.md already allow could hurt a user, and are below.

### What I tried
- About 9,500 generated lists on the built program, against a separate matcher. They had 1 to 64 cubes,
  up to 70 units, mixed Unicode encodings, and importances up to 1000000. I checked the warning, the totals
  and the exit code, played every game, compared the short report with the full one, gave both back as
  `--painted`, and saved each list as a spreadsheet would.
- Repainting, on most of those: the limit, blanks first, required words kept, and undoing each change. On
  up to six cubes, I compared `--repaint 1` with every single change.
- Mistyped headings and groups, a list given twice, a report given as the list, UTF-16, a folder, a link,
  a full disk, the extreme seeds, and painted files that were doubled, mistyped or cut short.
- Courses of 100 to 20,000 words, with and without tone marks, and 86 lists with many required words.

### For the owner to decide, worst first
1. **A short report hides slips that waste paint.** In examples/luganda.txt, cut the headings down to
   `Lesson 1` and so on, with no colon, and use `--short`. It has us paint a capital `L`, teaches the word
   `Lesson`, merges the four lessons, and loses `kojja`, with no remark. The full report points out all four
   lines. Likewise `Nyabo` for `nyabo` has us paint `N`, and teaches `N y`. The ticket asked to leave the
   rest out, but should those remarks stay, or go to the screen?
2. **The warning can say to use more cubes when there are enough.** Take `python3 test/course.py 200`,
   delete each `required`, and add these, each as a required word:

       galuu anyu amba iyi ika sasa amo ayi ebe azale awumaa amako oye neke gaga
       teeye ana kara ukana nyaza meka sapaa imaa aanoo agoo amee iba atogu kobo

   With `--cubes 5` it spells 28 of the 29, and says "Use more cubes, or require fewer words." With
   `--seed 5`, or `--trials 200000000`, it spells all 29. This is rare: I saw such a miss on one of the 86
   lists. Should the warning suggest more trials first?
3. **A painted cube can be dropped without a word.** If the file's last cube is typed `Cube 3 m` or
   `Cube #3: m`, or a report is cut short inside its plan, the line is ignored or missing, as documented.
   The report is then for fewer cubes, and advises repainting or adding some. If `--cubes` gives the true
   number, the cube is planned afresh, and a short report doesn't say that it's new. So with `Cube 1: m`,
   `Cube 2: a`, `Cube 3 m` and `Cube #4: a`, the list `mama required`, and `--cubes 4 --short`, cubes 3 and 4
   are shown as `m a`, with nothing above the plan. Should such a line be pointed out, and should a short
   report keep "Cube 3 is new."?
4. **Some slips get no remark even in the full report.** `Groups:` with `ny` and `aa` on the lines under
   it, as a lesson's words would be, lists no groups, so those are taught as the words `n y` and `a a`. A
   spreadsheet's top row `Word,Required` makes `Word` a required word, and has us paint `W`. In
   `mama,5,# mother,required`, the comment swallows `required`, so on three cubes there's no warning, and
   the exit code is 0.
5. **Tone marks and many cubes make it slow, with no sign of progress.** Marks and capitals soon pass the
   62 units of the quick search. I added them to a course with
   `sed -E '/:/b; 1~3s/[aeiou]/&\xcc\x81/; 2~3s/[aeiou]/&\xcc\x80/; 1~7s/^[a-z]/\U&/'`. On four cores,
   3,000 words then took 7 s on 8 cubes, and 66 s on 16. On 16 cubes, 20,000 words took 232 s, where
   `--trials 200000` took 3 s and spelled 0.7% fewer. That's beyond the spec's "few cubes", but README.md
   warns of minutes only for repainting 64.

## 2027-01-08, at 21aa70f
**No bug found.** This review looked where the one above didn't, mostly at how good the plans are. Three
more gaps that README.md or NOTES.md allow could hurt a user, and are below.

### What I tried
- `--repaint 2` against trying every pair of changes, on 150 grown lists and 5 to 8 cubes. It always found
  the best. I also tried limits up to 36 or 384 on about 100 grown lists, with and without new cubes.
- 220 lists built from a known perfect plan, on 4 to 10 cubes. It always found a perfect one, and did so
  again when I spoiled 2 to 6 of the known plan's faces and allowed that many changes.
- Syllables as groups, word frequencies as importances, and every word required, on up to 20,000 words.
  Also 500 lessons that repeat their words, a million empty rows, and a word of a million letters. The
  slowest took 25 s.
- A build with `--no-avx512`, on 200 lists, planned and repainted, and one list on one, two and four cores.
  The reports were the same.
- Ethiopic, Arabic and Devanagari words, tie bars, odd spaces and numbers, repeated and mistyped options,
  a closed output, and piping the program into itself.

### For the owner to decide, worst first
1. **A generous `--repaint` can have us paint faces for nothing.** It may turn one cube into what another
   nearly is already.

       python3 test/course.py 400 > new.txt
       head -294 new.txt | tmp/main - --cubes 7 > old.txt
       tmp/main new.txt --painted old.txt --repaint 20

   This lists 20 changes, but 12 give the very same seven cubes: paint our cube 2 as its cube 6, our 3 as
   its 2, and our 6 as its 3. So eight faces are wasted in every child's set. I tried 91 such mixes of
   course and cubes, at limits of 6, 12, 20 and 36. In 15, a plan wasted four to eight faces in this way,
   always at 20 or 36. In 34, raising the limit gave a slightly worse plan. README.md ranks plans "then by
   fewest changes", but allows that a better one may exist. Should the same cubes always be reached by the
   fewest changes?
2. **Painted cubes that are typed in capitals get painted over.** With `Cube 1: M b c d e f` and
   `Cube 2: A b c d e f`, the list `ma required`, and `--repaint 2`, it says "paint m over M" and "paint a
   over A", with no remark even in the full report. A capital is its own unit, as documented, but an editor
   may put one after the colon unasked. Should a painted face that's in no word be pointed out if its small
   letter is in one?
3. **A mark that spans two letters is painted with just the first.** The word `ak͡pa`, with a tie bar
   (U+0361) and no group, is taught as `a k͡ p a`. So we paint a `k` whose bar joins it to nothing, and
   there's no remark. `Groups: k͡p` mends it. Should such a face be pointed out, as `ˊ` is?
