# Reviews

## 2027-01-08, at c770a35
**No bug found.** Five gaps that README.md or NOTES.md already allow could hurt a user, and are below.

### What I tried
- About 9,500 generated lists on the built program, against a separate matcher. They had 1 to 64 cubes,
  up to 70 units, mixed Unicode encodings, and importances up to 1000000. I checked the warning, the totals
  and the exit code, played every game, compared the short report with the full one, gave both back as
  `--painted`, and saved each list as a spreadsheet would.
- Repainting, on most of those: the limit, blanks first, required words kept, and undoing each change. On
  up to six cubes, I compared `--repaint 1` with every single change.
- Mistyped headings and groups, a list given twice, a report given as the list, UTF-16, a folder, a link,
  a full disk, the extreme seeds, and painted files that were doubled, mistyped or cut short.
- Courses of 100 to 20,000 words, with and without tone marks, and 86 lists with many required words.

### For the owner to decide, worst first
1. **A short report hides slips that waste paint.** In examples/luganda.txt, cut the headings down to
   `Lesson 1` and so on, with no colon, and use `--short`. It has us paint a capital `L`, teaches the word
   `Lesson`, merges the four lessons, and loses `kojja`, with no remark. The full report points out all four
   lines. Likewise `Nyabo` for `nyabo` has us paint `N`, and teaches `N y`. The ticket asked to leave the
   rest out, but should those remarks stay, or go to the screen?
2. **The warning can say to use more cubes when there are enough.** Take `python3 test/course.py 200`,
   delete each `required`, and add these, each as a required word:

       galuu anyu amba iyi ika sasa amo ayi ebe azale awumaa amako oye neke gaga
       teeye ana kara ukana nyaza meka sapaa imaa aanoo agoo amee iba atogu kobo

   With `--cubes 5` it spells 28 of the 29, and says "Use more cubes, or require fewer words." With
   `--seed 5`, or `--trials 200000000`, it spells all 29. This is rare: I saw such a miss on one of the 86
   lists. Should the warning suggest more trials first?
3. **A painted cube can be dropped without a word.** If the file's last cube is typed `Cube 3 m` or
   `Cube #3: m`, or a report is cut short inside its plan, the line is ignored or missing, as documented.
   The report is then for fewer cubes, and advises repainting or adding some. If `--cubes` gives the true
   number, the cube is planned afresh, and a short report doesn't say that it's new. So with `Cube 1: m`,
   `Cube 2: a`, `Cube 3 m` and `Cube #4: a`, the list `mama required`, and `--cubes 4 --short`, cubes 3 and 4
   are shown as `m a`, with nothing above the plan. Should such a line be pointed out, and should a short
   report keep "Cube 3 is new."?
4. **Some slips get no remark even in the full report.** `Groups:` with `ny` and `aa` on the lines under
   it, as a lesson's words would be, lists no groups, so those are taught as the words `n y` and `a a`. A
   spreadsheet's top row `Word,Required` makes `Word` a required word, and has us paint `W`. In
   `mama,5,# mother,required`, the comment swallows `required`, so on three cubes there's no warning, and
   the exit code is 0.
5. **Tone marks and many cubes make it slow, with no sign of progress.** Marks and capitals soon pass the
   62 units of the quick search. I added them to a course with
   `sed -E '/:/b; 1~3s/[aeiou]/&\xcc\x81/; 2~3s/[aeiou]/&\xcc\x80/; 1~7s/^[a-z]/\U&/'`. On four cores,
   3,000 words then took 7 s on 8 cubes, and 66 s on 16. On 16 cubes, 20,000 words took 232 s, where
   `--trials 200000` took 3 s and spelled 0.7% fewer. That's beyond the spec's "few cubes", but README.md
   warns of minutes only for repainting 64.
