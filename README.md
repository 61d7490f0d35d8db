# to-points

Moves a gradebook with weighted categories, dropped scores and excused work to a platform that only
adds up points. It chooses whole point values, converts the scores, and adds labeled adjustments so
that nobody's pass or fail changes.

    stet build -o tmp/to-points
    tmp/to-points example --total 100 --pass 60% --out tmp/new

It prints whose standing would change without the adjustments, and why:

    id   before       unadjusted   after        why (in points)
    003  pass 74.80%  fail 53.74%  pass 74.82%  ليلى ناصر: excused work would count as zero (-21.08); rounding (+0.02)
    005  pass 60.00%  fail 59.91%  pass 60.00%  Rana Saleh: rounding (-0.09)

`--pass` is from 0 to 100, with up to two decimal places. The `%` can be left out, except from a value
above 0 and at most 1: `0.6` could mean 60% or 0.6%, so it's refused.

Every assignment that counts is worth at least a point. If that inflates small ones, it says by how
much, and which `--total` would avoid it.

It exits with 1 for a mistake in either gradebook or a total that's too small, 2 for a wrong option or a
file that can't be read, and 3 if the results can't be saved. If only the summary can't be printed,
the results are saved, and it exits with 101, or 141 for a closed pipe.

## What it reads
A folder with three files, each saved as "CSV UTF-8". [example/](example) has a small course.

| File | Columns |
|-|-|
| categories.csv | `category`, `weight`, and `drop`, which is how many of the lowest scores are dropped |
| assignments.csv | `assignment`, `category`, `out of` |
| scores.csv | `id`, `name`, a column for each assignment, and optionally `result` |

A score is a number, `missing` (a zero), `EX` or `excused`, or `pending` or blank (awaiting a grade).
Arabic digits work too.

Fill in `result` with the `pass` or `fail` that the old gradebook shows, if you can. The command
works each grade out again from the scores. If any result differs, it stops, with a line for each such
student, in the order of scores.csv. If the old gradebook rounds 59.5% up to 60%, use `--pass 59.5`.
A student with no grade has no result, so blank theirs, or fill in their scores.

## What it writes
`--out` names a new or empty folder, other than `.`, inside one that exists.

| File | Holds |
|-|-|
| gradebook.csv | The new gradebook: points possible, earned points, and a column for each kind of adjustment. A student's row adds up to their total |
| points.csv | What each assignment was out of, and what it's worth now |
| adjustments.csv | Every adjustment, with its assignment and its reason |
| standings.csv | Each student before, without adjustments and after, and why those differ |
| by-hand.txt | The policies that teachers now apply themselves, and whom they affect today |

| Adjustment | Amount |
|-|-|
| excused work, awaiting a grade | The assignment's points times the student's average in its category, or else their course grade, or else the pass mark |
| dropped score | What raises that score to the student's average in its category |
| extra credit | Only with `--cap-scores`: what a score earned above its assignment's points |
| keeps pass or fail | Only if the new point values would change the result: the least that takes the student back across the pass mark. It can be negative |

A name, an id or a heading that a spreadsheet would run as a formula gets a `'` in front, so `@amal` is
written as `'@amal`. One can also be inside an id, wherever a formula could start, so `b;=c` is written
as `b;'=c`. The summary lists each assignment and id that got one. Remove it before importing.

## Keeping scores within their points
If the platform rejects a score above its assignment's points, add `--cap-scores`. For 12 of 10 on a
20-point quiz, the cell is then 20.00, and the other 4.00 goes in "Adjustment: extra credit". Totals and
the other adjustments stay the same. The earned points and the unadjusted standing come from the capped
cells, and "why" gains `extra credit would be cut off (-4.00)`.

**An update checks that column,** though it never changes a mark. A student's cell must be empty, or be
their extra credit either before the update (0 for a new student) or after it. So write all that a new
score earns in its own cell, as 24 and not 20. To lower a score to exactly full marks, change it in
scores.csv. Two slips get past that check. Emptying the cell to lower 12 of 10 to full marks leaves the 12.
And if one 12 is lowered to 9 while a new 12 is entered as just its full points, the new one is recorded as 10.

**Give `--cap-scores` to every later update too.** Without it, a file that has the extra credit column is
refused, and the message names the option. If that column was removed, each capped cell is taken for a
score that was lowered to full marks.

## Updating the adjustments
Adjustments go stale with each new grade. To work them out again, save the platform's gradebook, shaped
like gradebook.csv, and pass it to `--update`:

    tmp/to-points example --total 100 --pass 60% --update week7.csv --out tmp/week7
    tmp/to-points tmp/week7 --total 100 --pass 60% --update week8.csv --out tmp/week8

`--out` gets the five files for the updated marks. It also gets categories.csv, assignments.csv and the
updated scores.csv, so it's the folder to give the next update. Those three have no `'` added, so a
spreadsheet may run a name in them that looks like a formula. Any `result` is checked against the
recorded marks, and isn't carried forward.

Columns and students may come in any order, and with or without a `'` that gradebook.csv added. The
adjustment columns may be absent, and all but extra credit are ignored. Recorded names stay. An unknown
id is a new student, who goes at the end, and whose work starts out awaiting a grade.

| A cell that has | Does this |
|-|-|
| what the recorded score earns | Keeps that score exactly as it was marked |
| just the assignment's points, with `--cap-scores` | Also keeps a score that's above full marks. To lower one to exactly full marks, change it in scores.csv |
| another number | Records the score with the fewest decimal places, from none to four, that earns it. That's number / points x "out of", rounded up to those places, or down if only that earns the number |
| `EX`, `excused`, `pending` or `missing` | The same as in scores.csv |
| nothing | Leaves excused or awaiting work as it was |

It refuses these, names what's at fault, and writes nothing:
- An unknown, repeated or absent column, a repeated student, or an id or a heading that could match two.
- A "Points possible" row that's absent, or differs from what `--total` gives an assignment.
- A recorded student who has no row. A spreadsheet may have turned 001 into 1.
- An empty cell over a recorded score, a 0 over excused work (write `EX` or `missing`), or a number that
  no allowed score earns, such as 4.125.
- With `--cap-scores`, extra credit that the student's scores give neither before the update nor after it.

**A mark can't always be recovered from its points.** Enter them to the nearest hundredth, with a half
going up. A new whole mark is then recorded exactly, if its assignment is out of at most 100 times its
points. But two marks can earn the same points, and then an update may record the other one:
- A mark with decimal places. On a quiz out of 10 that's worth 3 points, 5.99 earns 1.80, and becomes 6.
- A mark on an assignment that's out of more than 100 times its points. 333 of 1,000 earns 1.00 of 3
  points, and becomes 334.
- A mark that replaces one with the same points. The cell looks untouched, so the recorded mark stays.

That can change which score is dropped, and whether a student passes. To keep the exact mark, put it in
scores.csv as well, before the update.

On an assignment that's worth 0 points, a new 0 is a score of 0, and any other number is refused. A
course with both `@a` and `'@a` needs one of them renamed before it can be updated.

**Check how the platform exports ungraded work.** If it writes 0 there, an update turns work that's
awaiting a grade into real zeros. Empty those cells first, or write `pending`.

The summary counts the new scores, which are those for work that was awaiting a grade. It lists every
other change to a recorded student's marks, and the standing of each student who is new or has moved
between pass, fail and no grade.

To add or remove an assignment, update first. Change assignments.csv and scores.csv in that update's
folder, run on it without `--update`, and import the new gradebook.csv. Give that same folder to the next
update.

[NOTES.md](NOTES.md) has how the two systems grade, and the other rules.

## What's proved, and what's tested
Proved of `--pass`: the pass mark is the number that was typed, taken as a percentage. One above 0 and
at most 1 is accepted only with a `%`, and no other valid one is refused.

Proved of the check on listed results: it picks out every student whose `result` isn't the one that their
grade gives, in order, and nobody else.

Proved, of every conversion that finishes, starting from the scores as they were read:
- **The current grade.** A category drops its lowest percentages, keeps at least one score, and leaves
  out excused and awaiting work. Its average is the points scored out of the points possible on the
  rest. The grade is the exact weighted mean of the categories that have an average. It gives the same
  pass or fail as every `result` that's listed.
- **Pass or fail.** The cells of a student's row in gradebook.csv add up to their total, which reaches
  the pass mark exactly when their current grade does. Every student has a row. The outcome after is
  the outcome before, so the summary's "nobody's does" is true. A student with no grade has no result
  to keep, and is "no grade" on both sides.
- **Work with no grade.** A student with no score below the pass mark has enough points to pass,
  however much of their work is excused or awaiting a grade.
- **Adjustments.** Excused work and work awaiting a grade get the amount above, rounded up to a
  hundredth, and a dropped score gets it to the nearest hundredth. Each is of the right kind, and a
  score that isn't dropped gets none of the three.
- **"Keeps pass or fail."** A student gets this adjustment only if their result would change without it,
  and it's no larger than it has to be. It takes nothing from a student who is passing. It puts nobody
  ahead of a student who had at least as high a grade and, before it, at least as many points.
- **Earned points** are the score's own percentage of the assignment's points, to the nearest
  hundredth, before any cap. A score's cell has no adjustment mixed in. Work with no grade earns nothing.
- **The cap.** With `--cap-scores`, no score's cell is above its assignment's points. Just what was
  earned above them moves to extra credit, whose sum has a cell of its own. For the same marks, the
  option changes nobody's total and no other adjustment. In an update it can change the marks, and so
  a total: a cell that was lowered to just its full points keeps the higher score.
- **Point values** are whole, and the "Points possible" row adds up to exactly the total. An
  assignment is worth at least a point if its category has any weight, and otherwise nothing. A total
  of up to 1,000,000 is refused only if it's too small for that.
- **Weights.** Each category is within a point of its exact share of the total, unless some category's
  share is too small to give each of its assignments a point. Then only a category that's held at that
  minimum can be a point or more over, and the others share the rest by weight, apart from rounding.
  The same holds for the assignments within a category, going by what they were out of.
- **Why.** The amounts under "why" add up to the difference between a student's earned points and what
  their current grade is worth in points, to the nearest hundredth.

Proved of each cell of an update, once it has been read and matched to a recorded mark:
- **A cell keeps its points.** A number that's accepted becomes a score that earns just that number,
  unless it's a capped cell that keeps a higher one. With `--cap-scores`, the part above the assignment's
  points becomes extra credit. A new score is rounded as the table above says. Of the numbers that an
  allowed score earns, only a 0 over excused work is refused.
- **A new whole mark is recorded exactly,** if the work was awaiting a grade, its cell has what the mark
  earns to the nearest hundredth, and its assignment is out of at most 100 times its points.
- **An untouched cell keeps its mark.** A cell that still has the number that was written keeps its
  score exactly. So does a capped one, with `--cap-scores`. An empty cell keeps excused or awaiting
  work, and over a score it's refused.

Only tested:
- The rest of an update: reading its cells, matching students and columns, putting each mark in its
  place, the other refusals, the summary, and that scores.csv reads back as the same marks. So it's only
  tested that its five files are those of a plain run on its folder.
- That extra credit which was changed in its column is kept, or the update is refused. An empty cell
  there, or one that's as it was before the update, doesn't count as a change.
- That following by-hand.txt gives the same pass or fail as the command.
- That the command uses the pass mark that it read, that it caps just when asked, and the words of each refusal.
- That a line is printed for each student whom the check on listed results picks out.
- Reading the files, and that a conversion finishes and isn't refused for a `result` that agrees.
- That work with no grade never leaves a student with fewer points than a zero for it would.
- Which assignment or category gets a spare point, and the percentages shown.
- The warning about the one-point minimum, and the causes that "why" names.
- That each score, adjustment and "Points possible" value is under the right heading in gradebook.csv.
- Writing gradebook.csv as CSV. The proofs stop at the text of its cells. For the other files and the
  summary, they stop before any text is made.
- That the summary lists just the ids and assignments that were given a `'`.
- That the results are private and overwrite nothing. Saving all of the files or none is tested under
  simulated crashes and disk failures.

test/random_courses.py, with the model in test/model.py, works out the grades, the point values and the adjustments separately, in exact
fractions, for 200 random courses with various pass marks and a large one. It checks the written files
and the summary against those. It also takes over 40 of the courses through three updates each, and
runs 60 of them and the large one again with `--cap-scores`.

test/teacher.py follows by-hand.txt through 150 more. It enters, changes and excuses scores, adds and
removes assignments, and runs updates, taking a step only if the policy has the words for it. Every row
has to come out as the command's does for the same marks.

10,000 students with 200 assignments each take about 2 seconds and 1 GB of memory, or twice that if
nearly all of the work is awaiting a grade. An update of that size takes up to 3 seconds and 1.5 GB.
If `--cap-scores` cuts every score, either takes 5 or 6 seconds and 1.5 GB.
