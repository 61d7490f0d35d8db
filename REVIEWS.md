# Reviews

## 2027-01-08, at 61bd306
**No bug found.** Every answer followed the tickets, README.md and NOTES.md. But some of those rules can
hurt a student, so they're listed below for the owner.

### What was tried
- 1,500 random courses, each with and without `--cap-scores`. Half had quotes, separators, formula signs,
  Arabic and invisible characters in their ids and headings. Pass or fail matched a separate model in
  exact fractions, the adjustments added up across the files, the cap changed no total, and a zero never
  beat excused or awaiting work.
- Two updates of each: one untouched, and one with changed cells, shuffled rows and columns, and any of
  the four separators. No untouched file changed a mark, and a plain run gave the same five files.
- Numbers in odd spellings and at their limits, no students, tied scores, and categories with no weight.
- Links, a pipe, a file cut short, the wrong file for `--update`, `--out` inside the gradebook, and four
  runs at once into one folder.
- 10,000 students by 200 assignments, capped and updated: under 4 s and 1.2 GB in 5 categories, and under
  6 s and 1.9 GB in 200.

### For the owner to decide
Worst first. The pass mark is 60% in each.

1. **An update can fail a student whose real marks pass.** A teacher has to round a new score's points
   to a hundredth, so the ticket's formula gives back a slightly different score. Should it prefer the
   simplest score that earns the same points?
   - *It can change which score is dropped.* One category drops 1 of three quizzes, out of 60, 15 and 15,
     with `--total 200`. Marks of 20, 5 and 15 **pass at 66.66%** in a plain run. If the 20 comes by
     `--update`, entered as by-hand.txt says (20 / 60 x 134 = 44.67), it's recorded as 20.0015. That
     breaks the tie, the small quiz is dropped, and the student **fails at 46.66%**. The summary lists
     the new standing like any other. Entering less, 44.66, passes.
   - *It can cross the pass mark.* Three quizzes are out of 30, with no drop and `--total 100`. Marks of
     19, 17 and 18 pass at 60.00%. Entered as 21.53, the 19 becomes 18.9971. The cells add up to 60.03,
     and "keeps pass or fail" takes 0.04 off, for a fail at 59.99%.
2. **A capped update can lose extra credit without a word.** Two quizzes are out of 10, with
   `--total 40`. The first is awaiting a grade, and the second is 1. The first is then marked 12, which
   passes at 65%. Either slip below gives a fail at 55%, and the summary says only "1 new score".
   by-hand.txt says how to avoid both. Should an update warn if the file's extra credit column has more
   than it works out?
   - The teacher enters 20, and 4 as extra credit, as by-hand.txt says to on the platform, and forgets to
     change the cell to 24 in the exported file.
   - One update records the 12, and the next is given the original folder by mistake.
3. **A platform that rejects a score above its points may reject the adjustments too.** Their columns
   have 0 points possible, so the cap turns 24.00 of 20 into 20.00 of 20 and 4.00 of 0. Try a real import.
4. **A capped update ignores a score that was lowered to full marks** (NOTES.md, question 1), even in a
   file that was written without the cap. Take the course in 2, with marks of 12 and 1, and change its
   24.00 to 20. An update gives 22.00 and a fail without the option, but 26.00 and a pass with it. The
   only sign is that "Check:" still lists 12 of 10.
5. **Removing the extra credit column and forgetting the option lowers the score** (NOTES.md, question 2).
   The same 12 becomes 10, and the student fails. The summary lists both changes.
6. **Ungraded work that's exported as 0 becomes real zeros,** as README.md warns. Marks of 10, 10 and
   awaiting, each out of 10, fall from 100% to 66.66%. Unless a student then fails, the summary only counts
   a new score.
7. **A student with nothing graded passes on the platform.** In example/, 007 has 60.00 of 100. Nothing
   in gradebook.csv says that it isn't a pass. This was settled in an earlier ticket.
8. **An update's scores.csv can hold a formula.** A new student named `=1+1` on the platform is written
   there as is. README.md warns of it, but by-hand.txt now sends teachers to edit that file, and doesn't.
9. **A scores.csv that's cut short inside a row's last cell is accepted.** Cut in 002's final 58, example/
   moves 2 students, and 002 fails on a 5. The count of students is the only sign.
10. **Of two `--update` options, only the last is read.** With a file from each of two teachers, the
    first one's scores are left out without a warning.

Two settled limits behave as README.md says: 8 on an assignment worth 0 points is refused, and so is an
update of a course with both `@a` and `'@a`. A file in the gradebook folder that's a link out of it is
refused too, with advice about package.stet that a teacher can't use.
