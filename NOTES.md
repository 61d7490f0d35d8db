# Notes

## Open questions
1. **Should the summary say that a ' can be inside an id?** One goes wherever a formula could start,
   so b;=c is written as b;'=c. Such ids and assignments are listed, though the paragraph says "in
   front of these".

## Rules that must always hold
1. Nobody who is passing fails because of the move, and nobody who is failing passes.
2. Excused work and work awaiting a grade never count against anyone. Such work never leaves a student
   with fewer points than a zero would.
3. The assignments' points are whole numbers that add up to exactly the course total.
4. An earned score is only what the student earned. Every adjustment is separate, and labeled.
5. Work that counted before still counts: it's worth at least one point.
6. No existing file is overwritten, and a run writes all of its files or none.
7. A pass mark that could be either a fraction or a percentage is never guessed at.
8. A run that's refused for its listed results names every student who differs, and nobody else.
9. Every id and assignment name in gradebook.csv is as it was read, or the summary lists it.

## Other rules
- The current gradebook grades a category as the points scored out of the points possible, after
  dropping the lowest percentages. A category with nothing graded is left out, and the others share its
  weight. The grade isn't rounded, so 59.999% fails at 60%.
- The platform counts an empty cell as zero: a student's standing is all their points out of the whole
  course total. So work with no grade, even work that isn't set yet, gets a placeholder.
- The platform accepts a negative adjustment, so a failing student is never rounded up to a pass.
- Only the pass or fail is kept, and not the percentage. A student is corrected just to the pass line,
  or to a hundredth under it.
- A student with nothing graded is held at the pass mark and reported as "no grade". The platform shows
  them as passing, and teachers are told that it isn't a pass. Each credit is rounded up, so a pass
  mark such as 59.5 can leave them above it, by under 0.01 points an assignment.
- A total at which the one-point minimum bends the weights gets a warning, and isn't refused.
- Both the files that are read and the tables that are written are plain CSV. A file that's read may
  separate its cells with commas, semicolons, tabs or bars.
- A category always keeps one of a student's scores, however many it drops. Of two equal percentages,
  the larger assignment is dropped. Excused and awaiting work doesn't use up a drop.
- Points are shared among the categories first, and then within each. Spare points go to the largest
  remainders, and then to whatever is listed first, so equal quizzes can differ by a point.
- If any assignment's exact share of the total is under a point, "why" gives one amount for "the
  one-point minimum and rounding", for every student.
- Weights that don't add up to 100 are taken as proportions, with a warning.
- A category with no weight is worth 0 points. One with no assignments is refused.
- A score above full marks is kept as extra credit, with a warning.
- Scores, weights and the total go up to 1,000,000, and scores and weights have up to 4 decimal
  places. That keeps the points within 64 bits.
- `--pass 0.595` is refused for its third decimal place, so its message doesn't give two readings.
- Credits are rounded up to a hundredth of a point. Percentages are shown rounded down, so that a
  fail never shows the pass mark.
- Headings, names of assignments and categories, and ids are compared without regard to case.
- A column of scores.csv that isn't a listed assignment is refused. Other columns in the other two
  files are ignored. An assignment can't be named id, name or result, or begin with "Adjustment:".
- The new gradebook groups the assignments by category.
- The tables begin with a byte-order mark, for Excel.
- An id or an assignment such as '@a gets a second ', and is listed in the summary.
- Only the user who ran the command can read the results, since they're personal.
