# Notes

## Open questions
1. **Should an update also refuse an extra credit cell that's empty, or as it was, when the amount after
   differs?** The ticket accepts both, so two slips still get past rule 16. A teacher who lowers 12 of
   10 to full marks by emptying that cell leaves the 12 recorded. And if a 12 is lowered to 9 while a
   new 12 is entered as just its full points, the column is unchanged, and the new one is recorded as 10.

## Rules that must always hold
1. Nobody who is passing fails because of the move, and nobody who is failing passes.
2. Excused work and work awaiting a grade never count against anyone. Such work never leaves a student
   with fewer points than a zero would.
3. The assignments' points are whole numbers that add up to exactly the course total.
4. An earned score is only what the student earned. Every adjustment is separate, and labeled.
5. Work that counted before still counts: it's worth at least one point.
6. No existing file is overwritten, and a run writes all of its files or none.
7. A pass mark that could be either a fraction or a percentage is never guessed at.
8. A run that's refused for its listed results names every student who differs, and nobody else.
9. Every id and assignment name in gradebook.csv is as it was read, or the summary lists it.
10. An update loses no score: every score in its file has the same points in the new gradebook.csv. With
    `--cap-scores`, any of them above the assignment's points are in the extra credit column.
11. A cell that nobody touched keeps its mark exactly, however many updates follow. So does a capped one.
12. An update's five files are just what a plain run on its folder would write.
13. With `--cap-scores`, no score in gradebook.csv is above its assignment's points.
14. `--cap-scores` changes nobody's total, and no other adjustment.
15. A new whole mark, entered as by-hand.txt says, is recorded exactly, if its assignment is out of at
    most 100 times its points.
16. Extra credit that a teacher changed in its column is kept, or the update is refused.
17. Following by-hand.txt gives the same pass or fail as the command.

## Other rules
- The current gradebook grades a category as the points scored out of the points possible, after
  dropping the lowest percentages. A category with nothing graded is left out, and the others share its
  weight. The grade isn't rounded, so 59.999% fails at 60%.
- The platform counts an empty cell as zero: a student's standing is all their points out of the whole
  course total. So work with no grade, even work that isn't set yet, gets a placeholder.
- The platform accepts a negative adjustment, so a failing student is never rounded up to a pass.
- Only the pass or fail is kept, and not the percentage. A student is corrected just to the pass line,
  or to a hundredth under it.
- A student with nothing graded is held at the pass mark and reported as "no grade". The platform shows
  them as passing, and teachers are told that it isn't a pass. Each credit is rounded up, so a pass
  mark such as 59.5 can leave them above it, by under 0.01 points an assignment.
- A total at which the one-point minimum bends the weights gets a warning, and isn't refused.
- Both the files that are read and the tables that are written are plain CSV. A file that's read may
  separate its cells with commas, semicolons, tabs or bars.
- A category always keeps one of a student's scores, however many it drops. Of two equal percentages,
  the larger assignment is dropped. Excused and awaiting work doesn't use up a drop.
- Points are shared among the categories first, and then within each. Spare points go to the largest
  remainders, and then to whatever is listed first, so equal quizzes can differ by a point.
- If any assignment's exact share of the total is under a point, "why" gives one amount for "the
  one-point minimum and rounding", for every student.
- Weights that don't add up to 100 are taken as proportions, with a warning.
- A category with no weight is worth 0 points. One with no assignments is refused.
- A score above full marks is kept as extra credit, with a warning.
- `--cap-scores` cuts a score only if it earns more than the points once it's rounded, so the warning
  can list one that wasn't cut.
- In adjustments.csv, a score's "extra credit" row follows its "dropped score" row, if it has both. In
  "why", extra credit comes after dropped scores and before rounding, unless it's zero.
- Scores, weights and the total go up to 1,000,000, and scores and weights have up to 4 decimal
  places. That keeps the points within 64 bits.
- `--pass 0.595` is refused for its third decimal place, so its message doesn't give two readings.
- Credits are rounded up to a hundredth of a point. Percentages are shown rounded down, so that a
  fail never shows the pass mark.
- Headings, names of assignments and categories, and ids are compared without regard to case.
- A column of scores.csv that isn't a listed assignment is refused. Other columns in the other two
  files are ignored. An assignment can't be named id, name or result, or begin with "Adjustment:".
- The new gradebook groups the assignments by category.
- The tables begin with a byte-order mark, for Excel. But an update's categories.csv and
  assignments.csv are exact copies, with any other columns that they had.
- An id or an assignment such as '@a gets a second ', and is listed in the summary. So is one whose '
  is inside it, though the summary says "in front of these".
- Only the user who ran the command can read the results, since they're personal.
- In an update's file, each ' that gradebook.csv added may be kept or removed, whatever was done with
  the others. Any other ' is part of the id or heading. A new student's id and name are taken as read.
- The "Points possible" row has that name and no id, and can be anywhere. A second one is refused, and
  so is any other row with no id.
- An update's file needs its name column. A result column is unknown there, and so is any
  "Adjustment:" column that no run would write. A column with no heading is ignored if it's empty.
- An update with `--cap-scores` also takes a file that was written without it. A number above the
  points is recorded in full, and then cut like any other score.
- A cell that's neither a number nor one of the four words is unclear too.
- A number that would become a score above 1,000,000 becomes 1,000,000, if that earns the same number.
- An update stops at the first of these that has a mistake: the columns, the "Points possible" row, the
  ids, the students who have no row together with the unclear cells, and then the extra credit column.
- Students whose extra credit is refused are listed in the order of the update's file. A cell there that
  isn't a number is refused too.
- A new student's scores count as new scores, and none of their marks is listed as changed.
- An update's scores.csv has gradebook.csv's order, with 0 for `missing`, EX for excused work, and an
  empty cell for work awaiting a grade.
