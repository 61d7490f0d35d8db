# Notes

## Open questions
1. **Does the platform count an empty cell as zero?** "Simply adds up points" is taken at its word: a
   student's standing is all their points out of the whole course total. So work with no grade,
   even work that isn't set yet, gets a placeholder. A platform that left empty cells out of the
   total would count those twice.
2. **Is this how the current gradebook grades?** A category is the points scored out of the points
   possible. The lowest percentages are dropped. A category with nothing graded is left out, and the
   others share its weight. The grade isn't rounded, so 59.999% fails at 60%.
3. **May a failing student be rounded up to a pass?** SPEC.md says that no pass *or fail* changes, so
   no. That takes a negative adjustment, which the platform is assumed to accept.
4. **What about a student with nothing graded?** They have no pass or fail to keep, but the platform
   has to show some number, and zero would count their work against them. They're held at the pass
   mark and reported as "no grade", and teachers are told that it isn't a pass. Each credit is rounded
   up, so a pass mark such as 59.5 can leave them above it, by under 0.01 points an assignment.
   The platform itself will show them as passing. If the old gradebook lists a `result` for such a
   student, the run is refused until that cell is blanked, or their work is marked `missing`.
5. **Which file formats do the two systems use?** SPEC.md names none, so both sides are plain CSV.
   gradebook.csv is made safe for a spreadsheet, so an id such as @amal becomes '@amal, which a platform
   that imports it wouldn't match. The alternative is exact cells, which a spreadsheet might run.
6. **Should a total be refused if the one-point minimum bends the weights?** It only gets a warning,
   which names the total that avoids it. At a total of 100, forty attendance marks turn a 5% category
   into 40%. Everyone keeps their pass or fail, but a student on 95% can end up with 60 points.
7. **Should everyone keep their percentage too?** SPEC.md only promises the pass or fail, so a student
   is corrected just to the pass line, or to a hundredth under it. Restoring the percentage would take
   an adjustment for nearly everyone, or else those who got one would overtake those who didn't.
8. **Should a pass mark of 1% or less be refused?** It isn't. Weights may be written as 0.2 and 0.8,
   but `--pass 0.6` means 0.6%, and passes nearly everyone. Only a `result` column would catch that.

## Rules that must always hold
1. Nobody who is passing fails because of the move, and nobody who is failing passes.
2. Excused work and work awaiting a grade never count against anyone. Such work never leaves a student
   with fewer points than a zero would.
3. The assignments' points are whole numbers that add up to exactly the course total.
4. An earned score is only what the student earned. Every adjustment is separate, and labeled.
5. Work that counted before still counts: it's worth at least one point.
6. No existing file is overwritten, and a run writes all of its files or none.

## Other rules
- A category always keeps one of a student's scores, however many it drops. Of two equal percentages,
  the larger assignment is dropped. Excused and awaiting work doesn't use up a drop.
- Points are shared among the categories first, and then within each. Spare points go to the largest
  remainders, and then to whatever is listed first, so equal quizzes can differ by a point.
- If any assignment's exact share of the total is under a point, "why" gives one amount for "the
  one-point minimum and rounding", for every student.
- Weights that don't add up to 100 are taken as proportions, with a warning.
- A category with no weight is worth 0 points. One with no assignments is refused.
- A score above full marks is kept as extra credit, with a warning.
- Scores, weights and the total go up to 1,000,000, and scores and weights have up to 4 decimal
  places. That keeps the points within 64 bits.
- Credits are rounded up to a hundredth of a point. Percentages are shown rounded down, so that a
  fail never shows the pass mark.
- Headings, names of assignments and categories, and ids are compared without regard to case.
- A column of scores.csv that isn't a listed assignment is refused. Other columns in the other two
  files are ignored. An assignment can't be named id, name or result, or begin with "Adjustment:".
- The new gradebook groups the assignments by category.
- The tables begin with a byte-order mark, for Excel. A name, an id or a heading that a spreadsheet
  would run as a formula gets a ' in front.
- Only the user who ran the command can read the results, since they're personal.
