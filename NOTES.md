# Notes

## Rules that must always hold
1. Nobody who is passing fails because of the move, and nobody who is failing passes. The same holds
   for a teacher who follows by-hand.txt.
2. Excused work and work awaiting a grade never count against anyone. Such work never leaves a student
   with fewer points than a zero would.
3. The assignments' points are whole numbers that add up to exactly the course total, and work that
   counted before is worth at least one.
4. An earned score is only what the student earned. Every adjustment is separate, and labeled.
5. No existing file is overwritten, and a run writes all of its files or none.
6. A pass mark that could be either a fraction or a percentage is never guessed at.
7. A run that's refused for its listed results names every student who differs, and nobody else.
8. Every id and assignment name in gradebook.csv is as it was read, or the summary lists it.
9. With `--cap-scores`, no score in gradebook.csv is above its assignment's points. For the same marks,
   the option changes nobody's total, and no other adjustment.
10. An update loses nothing that a teacher entered, or else it's refused. Every score in its file has the
    same points in the new gradebook.csv, counting what the cap moves to extra credit. Extra credit that
    was changed in its column is kept, but a cell there that's empty or as it was isn't a change.
11. A cell that nobody touched keeps its mark exactly, capped or not, however many updates follow.
12. A new whole mark, entered as by-hand.txt says, is recorded exactly, if its assignment is out of at
    most 100 times its points.
13. An update's five files are just what a plain run on its folder would write.

## Other rules
### Grades and points
- The old grade isn't rounded, so 59.999% fails at 60%. Percentages are shown rounded down, so that a
  fail never shows the pass mark.
- Of two equal percentages, the larger assignment is dropped. Excused and awaiting work doesn't use up a drop.
- The platform counts an empty cell as zero, out of the whole course total. So work that isn't set yet
  gets a placeholder too.
- Rounding each credit up can leave a student with nothing graded above the pass mark, by under 0.01
  points an assignment. They're reported as "no grade", both before and after.
- Points are shared among the categories first, and then within each. Spare points go to the largest
  remainders, and then to whatever is listed first.
- Weights that don't add up to 100 are taken as proportions, and a score above full marks is kept as extra
  credit. Each gets a warning.
- `--cap-scores` cuts a score only if it earns more than the points once it's rounded, so that warning
  can list one that wasn't cut. The earned points and the unadjusted standing come from the capped cells.

### Reading
- Scores, weights and the total go up to 1,000,000, and scores and weights have up to 4 decimal
  places. That keeps the points within 64 bits.
- A file may separate its cells with commas, semicolons, tabs or bars.
- Headings, names of assignments and categories, and ids are compared without regard to case.
- A column of scores.csv that isn't a listed assignment is refused. Other columns in the other two
  files are ignored, and so is an empty column with no heading in any file.
- A category with no assignments is refused. An assignment can't be named id, name or result, or begin
  with "Adjustment:".

### Writing
- Only the user who ran the command can read the results, since they're personal.
- The tables are plain CSV, and begin with a byte-order mark, for Excel. But an update's categories.csv
  and assignments.csv are exact copies, with any other columns that they had.
- gradebook.csv groups the assignments by category. An update's scores.csv has the same order, with 0 for
  `missing`, EX for excused work, and an empty cell for work awaiting a grade.
- In adjustments.csv and in "why", extra credit comes after dropped scores, and is left out if it's zero.
  Rounding comes last in "why". If any assignment's exact share of the total is under a point, it's called
  "the one-point minimum and rounding", for every student.
- A ' goes wherever a formula could start, so b;=c is written as b;'=c, and '@a gets a second one. The
  summary says "in front of these" of them all.
- If only the summary can't be printed, the results are saved, and the exit code is 101, or 141 for a
  closed pipe.

### Updating
- Each ' that gradebook.csv added may be kept or removed, whatever was done with the others. Any other '
  is part of the id or heading.
- Recorded names stay. A new student goes at the end, with their id and name as read, and with all their
  work awaiting a grade before their cells are entered.
- Any `result` is checked against the recorded marks, and isn't carried forward.
- The "Points possible" row has that name and no id, and can be anywhere. A second one is refused, and
  so is any other row with no id.
- The file needs its name column, and one for each assignment. A result column is unknown there, and so is
  any "Adjustment:" column that no run would write. Of the adjustments, only extra credit is read.
- A repeated column or student is refused, and so is an id or a heading that could match two.
- A cell is refused if it's neither one of the four words nor a number that an allowed score earns, such
  as 4.125. An extra credit cell that isn't a number is refused too.
- A new score is number / points x "out of", rounded up to the fewest places that earn the number, or down
  if only that does. One above 1,000,000 becomes 1,000,000, if that earns the same number.
- With `--cap-scores`, the file may have been written without it. A number above the points is recorded
  in full, and then cut like any other score.
- An update stops at the first of these that has a mistake: the columns, the "Points possible" row, the
  ids, the students who have no row together with the unclear cells, and then the extra credit column,
  whose students are listed in the file's order.
- The summary's new scores are those for work that was awaiting a grade, including a new student's. None
  of a new student's marks is listed as changed. A standing has changed if it moved between pass, fail and
  no grade.
