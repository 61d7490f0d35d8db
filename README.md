# to-points

Moves a gradebook with weighted categories, dropped scores and excused work to a platform that only
adds up points. It chooses whole point values, converts the scores, and adds labeled adjustments so
that nobody's pass or fail changes.

    stet build -o tmp/to-points
    tmp/to-points example --total 100 --pass 60 --out tmp/new

It prints whose standing would change without the adjustments, and why:

    id   before       unadjusted   after        why (in points)
    003  pass 74.80%  fail 53.74%  pass 74.82%  ليلى ناصر: excused work would count as zero (-21.08); rounding (+0.02)
    005  pass 60.00%  fail 59.91%  pass 60.00%  Rana Saleh: rounding (-0.09)

It exits with 1 for a mistake in the gradebook or a total that's too small, 2 for a wrong option or a
file that can't be read, and 3 if the results can't be saved.

## What it reads
A folder with three files, each saved as "CSV UTF-8". [example/](example) has a small course.

| File | Columns |
|-|-|
| categories.csv | `category`, `weight`, and `drop`, which is how many of the lowest scores are dropped |
| assignments.csv | `assignment`, `category`, `out of` |
| scores.csv | `id`, `name`, a column for each assignment, and optionally `result` |

A score is a number, `missing` (a zero), `EX` or `excused`, or `pending` or blank (awaiting a grade).
Arabic digits work too.

Fill in `result` with the `pass` or `fail` that the old gradebook shows, if you can. The command
works each grade out again from the scores, and stops if it gets another result. If the old
gradebook rounds 59.5% up to 60%, use `--pass 59.5`.

## What it writes
`--out` names a new or empty folder.

| File | Holds |
|-|-|
| gradebook.csv | The new gradebook: points possible, earned points, and a column for each kind of adjustment. A student's row adds up to their total |
| points.csv | What each assignment was out of, and what it's worth now |
| adjustments.csv | Every adjustment, with its assignment and its reason |
| standings.csv | Each student before, without adjustments and after, and why those differ |
| by-hand.txt | The policies that teachers now apply themselves, and whom they affect today |

| Adjustment | Amount |
|-|-|
| excused work, awaiting a grade | The assignment's points times the student's average in its category, or else their course grade, or else the pass mark |
| dropped score | What raises that score to the student's average in its category |
| keeps pass or fail | Only if rounding would change the result: what restores the old percentage. It can be negative |

[NOTES.md](NOTES.md) has what this assumes about the two systems.

## What's proved, and what's tested
Proved, of every conversion that finishes:
- A student's new total reaches the pass mark exactly when their current grade does.
- Excused work and work awaiting a grade each get a credit of at least the amount above. The
  correction for rounding takes nothing from a student who is passing.
- The assignments' points are whole and add up to exactly the total, and each one in a category with
  any weight is worth at least a point. A total is refused only if it's too small for that.
- Earned points are the score's own percentage of the assignment's points, to the nearest hundredth,
  with no adjustment mixed in. Work with no grade earns nothing.
- No student is left out.

Only tested: reading the files, working out the current grades and averages (including which scores
are dropped), the amounts for dropped scores, adding a student's points into their total, how closely
the points follow the weights, and all that's written or printed. test/model.py checks the written
tables against a separate, exact model. Saving all of the files or none is tested under simulated
crashes and disk failures.

10,000 students with 200 assignments each take about 2 seconds and 1 GB of memory.
