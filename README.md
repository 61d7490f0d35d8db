# to-points

This command moves a course from a gradebook with weighted categories, dropped scores and excused work to
a platform that only adds up points. It chooses whole point values, converts the scores, and adds labeled
adjustments so that nobody's pass or fail changes.

## Moving a course
Build the command, and run it on the small course in [example/](example):

    stet build -o tmp/to-points
    tmp/to-points example --total 100 --pass 60% --out tmp/new

`--total` is what the assignments' points add up to, and `--pass` is the lowest percentage that passes.
`--out` names a new or empty folder. The command prints whose standing would change without the
adjustments, and why. Here are two of those students:

    id   before       unadjusted   after        why (in points)
    003  pass 74.80%  fail 53.74%  pass 74.82%  ليلى ناصر: excused work would count as zero (-21.08); rounding (+0.02)
    005  pass 60.00%  fail 59.91%  pass 60.00%  Rana Saleh: rounding (-0.09)

Read any paragraph that begins with "Check:". Then import gradebook.csv, and give teachers by-hand.txt.

### What it reads
Your course is a folder with three files, each saved as "CSV UTF-8".

| File | Columns |
|-|-|
| categories.csv | `category`, `weight`, and `drop`, which is how many of the lowest scores are dropped |
| assignments.csv | `assignment`, `category` and `out of` |
| scores.csv | `id`, `name`, a column for each assignment, and optionally `result` |

A score is a number, in Western or Arabic digits. Write `missing` for a zero, and `EX` or `excused` for
excused work. Work that's awaiting a grade is blank, or `pending`.

If you can, fill in `result` with the `pass` or `fail` that the old gradebook shows, and leave it blank for a
student with no grade. The command stops and names each student whose scores give another result. If the old
gradebook rounds 59.5% up to 60%, use `--pass 59.5`.

### What it writes
| File | Holds |
|-|-|
| gradebook.csv | The points possible, the earned points, and a column for each kind of adjustment |
| points.csv | What each assignment was out of, and what it's worth now |
| adjustments.csv | Every adjustment, with its assignment and its reason |
| standings.csv | Each student before, without adjustments and after, and why those differ |
| by-hand.txt | The policies that teachers now apply themselves, and whom they affect today |

| Adjustment | Amount |
|-|-|
| excused work, awaiting a grade | The assignment's points times the student's average in its category, or else their course grade, or else the pass mark |
| dropped score | What raises that score to the student's average in its category |
| extra credit | What a score earned above its assignment's points, if you give `--cap-scores` |
| keeps pass or fail | The least that takes a student back across the pass mark, if the new point values moved them over it. It can be negative |

If a spreadsheet could run a name, an id or a heading as a formula, it's written with a `'`, as in `'@amal`.
The summary lists each assignment and id that got one, so that you can remove it before importing.

The command exits with 1 for a mistake in a file or a total that's too small, 2 for a wrong option or a file
that can't be read, and 3 if the results can't be saved.

## Updating the adjustments
Adjustments go stale with each new grade. To work them out again, save the platform's gradebook in the shape
of gradebook.csv, and pass it to `--update` with the same options as before. In this example, two more
students have a grade for their final app:

    tmp/to-points example --total 100 --pass 60% --update example/week7.csv --out tmp/week7

The summary counts the new scores, and lists other changed marks and each standing that's new or has changed:

    Updated 7 students, with 2 new scores.

    These standings changed.

    id   was       now          name
    007  no grade  pass 72.00%  Hiba Osman

The new folder has the five files above, and also the three that the command reads. So give the next update
tmp/week7 in place of example.

Columns and students may come in any order, and the adjustment columns may be left out. Enter points to the
nearest hundredth, with a half going up.

| A cell that has | Does this |
|-|-|
| what the recorded score earns | It keeps that score exactly as it was marked. |
| another number | It records the score with the fewest decimal places that earns that number. |
| `EX`, `excused`, `pending` or `missing` | It means what it does in scores.csv. |
| nothing | It leaves excused or awaiting work as it was. |

An update refuses what it would have to guess at, such as an unknown column, other point values, a student
who has no row, an empty cell over a score, or a 0 over excused work. It says what's at fault, and writes
nothing. by-hand.txt says how to add or remove an assignment.

## Keeping scores within their points
If the platform rejects a score above its assignment's points, add `--cap-scores`. For 12 of 10 on a 20-point
quiz, the cell is then 20.00, and the other 4.00 goes in "Adjustment: extra credit". Totals stay the same.

Give the option to every later update too. A cell that still has its full points then keeps the higher score.
The extra credit column never changes a mark, so write all that a new score earns in its own cell, as 24 and
not 20. The update is refused unless each student's extra credit is empty, as it was, or what the scores now give.

## Limits
**In any run**
- The adjustment columns have 0 points possible, which a strict platform may reject. Try an import first.
- Only the pass or fail is kept, and not the percentage. With many assignments and a small `--total`, equal
  quizzes get unequal points, and a percentage can move far with no "Check:".
- Every assignment that counts is worth at least a point. If that inflates small ones, the summary says by how
  much, and which `--total` would avoid it.
- A student with nothing graded is held at the pass mark, so the platform shows a pass that isn't one.
- `--pass` is from 0 to 100, with up to two decimal places. A value above 0 and at most 1 needs its `%`, since
  `0.6` could mean 60% or 0.6%.
- `--out` has to be inside a folder that exists, and can't be `.`.
- Of a repeated option, only the last is read.
- A file that's cut short inside its last cell is accepted, so a 58 can be read as 5.
- 10,000 students with 200 assignments take from 2 to 6 seconds, and up to 2 GB of memory.

**In an update**
- It doesn't notice a different `--pass`.
- It goes by id alone, so it misses a swapped name, and any unknown id is a new student.
- If the platform exports ungraded work as 0, that becomes a real zero. Empty those cells first, or write `pending`.
- Two marks can earn the same points, and then the wrong one may be recorded, which can change a drop or a
  pass. That can happen to a mark with decimal places, to one that earns the same points as the mark it
  replaces, and on work that's out of more than 100 times its points. For example, 5.99 of 10 earns 1.80 of 3
  points, and becomes 6. Put such a mark in scores.csv as well, before the update.
- Before the fewest decimal places were used, an update could record a mark such as 18.9971. It stays until
  you correct it in scores.csv.
- On an assignment that's worth 0 points, any number but 0 is refused.
- A course with both `@a` and `'@a` needs one of them renamed first.
- The three files for the next update have no `'` added, so a spreadsheet may run a name in them as a formula.

**In an update with `--cap-scores`**
- An extra credit cell that's empty, or as it was, is accepted, so two slips get through. If you empty that
  cell to lower 12 of 10 to full marks, the 12 stays. Change it in scores.csv instead. And if you lower one 12
  to 9 while you enter a new 12 as just its full points, the new one is recorded as 10.
- If you forget the option, a file with the extra credit column is refused. If that column was removed too,
  each capped score is lowered to full marks.

[NOTES.md](NOTES.md) has the finer rules.

## What's proved
The compiler proves these of every conversion that finishes, starting from the scores as they were read.
- **The old grade is exact.** A category leaves out excused and awaiting work, and drops its lowest percentages
  but keeps at least one score. Its average is the points scored out of the points possible on the rest. The
  grade is the weighted mean of the categories that have an average.
- **Nobody's pass or fail changes.** Every student has a row in gradebook.csv, and if they have a grade, the sum
  of its cells reaches the pass mark exactly when that grade does.
- **Work with no grade fails nobody.** A student with no score below the pass mark has enough points to pass.
- **Earned points are kept apart.** They're the score's own percentage of the assignment's points, to the
  nearest hundredth, before any cap. A score's cell has no adjustment mixed in.
- **Adjustments have the amounts above,** and the right kinds. Those for work with no grade are rounded up to a
  hundredth, and a dropped score's is rounded to the nearest.
- **"Keeps pass or fail" is given only where it's needed,** and is no larger than it has to be. It takes nothing
  from a student who is passing. It puts nobody ahead of a student who had at least as high a grade and, before
  it, at least as many points.
- **Point values are whole, and add up to exactly the total.** An assignment is worth at least a point if its
  category has any weight, and otherwise nothing. An allowed total is refused only if it's too small for that.
- **Points follow the weights.** Each category is within a point of its exact share, unless some share is too
  small to give each of its assignments a point. Then only a category at that minimum can be a point or more
  over, and the others share the rest by weight, apart from rounding. The same holds for the assignments within
  a category, going by what they were out of.
- **With the cap, no score's cell is above its points.** Just what was above them moves to extra credit. For the
  same marks, the cap changes no total and no other adjustment.
- **The amounts under "why" add up** to the difference between the earned points and what the old grade is worth,
  to the nearest hundredth.
- **The check on listed results picks out just the students who differ,** in order.
- **`--pass` is read as the percentage that was typed.** A valid one is refused just when it lacks a `%` that it needs.

It proves these of each cell of an update, once that has been read and matched to a recorded mark.
- **An untouched cell keeps its mark exactly,** and so does a capped one. An empty cell over a score is refused.
- **Any other number that's accepted keeps its points,** as the score with the fewest decimal places that earns
  it. Of the numbers that an allowed score earns, only a 0 over excused work is refused.
- **A new whole mark is recorded exactly,** if the work was awaiting a grade, its cell has what the mark earns,
  and its assignment is out of at most 100 times its points.

## What's only tested
- Reading the files and writing their text are only tested, including the headings, the apostrophes, the
  percentages, the warnings, the causes under "why" and the lines of each refusal.
- So is the rest of an update: matching students and columns, putting each mark in its place, its other
  refusals, the check on extra credit, the summary, and that its five files are those of a plain run on its folder.
- Tests check that a conversion finishes, that the command uses the options that it read, and which assignment
  gets a spare point.
- They check that work with no grade never leaves a student with fewer points than a zero would.
- They check that the results are private and overwrite nothing, and that a crash or a failing disk leaves all
  of the files or none.
- test/random_courses.py compares the command with a separate model in exact fractions, on 200 random courses
  and a large one. It also updates and caps some of them.
- test/teacher.py follows by-hand.txt through 150 more, and checks that every row comes out as the command's does.

Run `stet prove` for the proofs, and `stet test --scripts` for the tests. The tests of the whole command are in
src/main.tests and src/scenes/.
