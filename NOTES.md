# Notes

## Open questions
1. **Does the platform count an empty cell as zero?** "Simply adds up points" is taken at its word: a
   student's standing is all their points out of the whole course total. So work with no grade,
   even work that isn't set yet, gets a placeholder. A platform that left empty cells out of the
   total would count those twice.
2. **Is this how the current gradebook grades?** A category is the points scored out of the points
   possible. The lowest percentages are dropped. A category with nothing graded is left out, and the
   others share its weight. The grade isn't rounded, so 59.999% fails at 60%.
3. **May a failing student be rounded up to a pass?** SPEC.md says that no pass *or fail* changes, so
   no. That takes a negative adjustment, which the platform is assumed to accept.
4. **What about a student with nothing graded?** They have no pass or fail to keep, but the platform
   has to show some number, and zero would count their work against them. They're held at the pass
   mark and reported as "no grade", and teachers are told that it isn't a pass.
5. **Which file formats do the two systems use?** SPEC.md names none, so both sides are plain CSV.

## Rules that must always hold
1. Nobody who is passing fails because of the move, and nobody who is failing passes.
2. Excused work and work awaiting a grade never count against anyone.
3. The assignments' points are whole numbers that add up to exactly the course total.
4. An earned score is only what the student earned. Every adjustment is separate, and labeled.
5. Work that counted before still counts: it's worth at least one point.
6. No existing file is overwritten, and a run writes all of its files or none.
