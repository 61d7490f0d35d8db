# Reviews

## 2027-01-08, at 61bd306
**No bug found.** Every answer followed the tickets, README.md and NOTES.md. But some of those rules can
hurt a student, so they're listed below for the owner.

### What was tried
- 1,500 random courses, each with and without `--cap-scores`. Half had quotes, separators, formula signs,
  Arabic and invisible characters in their ids and headings. Pass or fail matched a separate model in
  exact fractions, the adjustments added up across the files, the cap changed no total, and a zero never
  beat excused or awaiting work.
- Two updates of each: one untouched, and one with changed cells, shuffled rows and columns, and any of
  the four separators. No untouched file changed a mark, and a plain run gave the same five files.
- Numbers in odd spellings and at their limits, no students, tied scores, and categories with no weight.
- Links, a pipe, a file cut short, the wrong file for `--update`, `--out` inside the gradebook, and four
  runs at once into one folder.
- 10,000 students by 200 assignments, capped and updated: under 4 s and 1.2 GB in 5 categories, and under
  6 s and 1.9 GB in 200.

### For the owner to decide
Worst first. The pass mark is 60% in each.

1. **An update can fail a student whose real marks pass.** A teacher has to round a new score's points
   to a hundredth, so the ticket's formula gives back a slightly different score. Should it prefer the
   simplest score that earns the same points?
   - *It can change which score is dropped.* One category drops 1 of three quizzes, out of 60, 15 and 15,
     with `--total 200`. Marks of 20, 5 and 15 **pass at 66.66%** in a plain run. If the 20 comes by
     `--update`, entered as by-hand.txt says (20 / 60 x 134 = 44.67), it's recorded as 20.0015. That
     breaks the tie, the small quiz is dropped, and the student **fails at 46.66%**. The summary lists
     the new standing like any other. Entering less, 44.66, passes.
   - *It can cross the pass mark.* Three quizzes are out of 30, with no drop and `--total 100`. Marks of
     19, 17 and 18 pass at 60.00%. Entered as 21.53, the 19 becomes 18.9971. The cells add up to 60.03,
     and "keeps pass or fail" takes 0.04 off, for a fail at 59.99%.
2. **A capped update can lose extra credit without a word.** Two quizzes are out of 10, with
   `--total 40`. The first is awaiting a grade, and the second is 1. The first is then marked 12, which
   passes at 65%. Either slip below gives a fail at 55%, and the summary says only "1 new score".
   by-hand.txt says how to avoid both. Should an update warn if the file's extra credit column has more
   than it works out?
   - The teacher enters 20, and 4 as extra credit, as by-hand.txt says to on the platform, and forgets to
     change the cell to 24 in the exported file.
   - One update records the 12, and the next is given the original folder by mistake.
3. **A platform that rejects a score above its points may reject the adjustments too.** Their columns
   have 0 points possible, so the cap turns 24.00 of 20 into 20.00 of 20 and 4.00 of 0. Try a real import.
4. **A capped update ignores a score that was lowered to full marks** (NOTES.md, question 1), even in a
   file that was written without the cap. Take the course in 2, with marks of 12 and 1, and change its
   24.00 to 20. An update gives 22.00 and a fail without the option, but 26.00 and a pass with it. The
   only sign is that "Check:" still lists 12 of 10.
5. **Removing the extra credit column and forgetting the option lowers the score** (NOTES.md, question 2).
   The same 12 becomes 10, and the student fails. The summary lists both changes.
6. **Ungraded work that's exported as 0 becomes real zeros,** as README.md warns. Marks of 10, 10 and
   awaiting, each out of 10, fall from 100% to 66.66%. Unless a student then fails, the summary only counts
   a new score.
7. **A student with nothing graded passes on the platform.** In example/, 007 has 60.00 of 100. Nothing
   in gradebook.csv says that it isn't a pass. This was settled in an earlier ticket.
8. **An update's scores.csv can hold a formula.** A new student named `=1+1` on the platform is written
   there as is. README.md warns of it, but by-hand.txt now sends teachers to edit that file, and doesn't.
9. **A scores.csv that's cut short inside a row's last cell is accepted.** Cut in 002's final 58, example/
   moves 2 students, and 002 fails on a 5. The count of students is the only sign.
10. **Of two `--update` options, only the last is read.** With a file from each of two teachers, the
    first one's scores are left out without a warning.

Two settled limits behave as README.md says: 8 on an assignment worth 0 points is refused, and so is an
update of a course with both `@a` and `'@a`. A file in the gradebook folder that's a link out of it is
refused too, with advice about package.stet that a teacher can't use.

## 2027-01-08, a second review, at 0b6eadd
**One bug found,** in what by-hand.txt tells teachers to do. I found no wrong number in the tables.

### The bug
**Excusing work as by-hand.txt says counts it twice, and can pass a failing student.**
- *Input.* One category has no drop, and Q1 and Q2, each out of 10. scores.csv has the row `1,Amal,5,`,
  so Q2 is awaiting a grade. Run with `--total 100 --pass 60`. Amal has 25.00 for Q1 and a placeholder of
  25.00 for Q2, and fails. A teacher then excuses her from Q2, following by-hand.txt.
- *The right answer.* She still **fails with 50.00**, since her only score is 50%. `--update` with `EX`
  gives that: 25.00 for excused work, and 0.00 for awaiting a grade. SPEC.md asks for the policies that
  teachers must apply by hand, so they have to give the same.
- *What the program did.* Its policy says to "Leave the score empty, and add the assignment's points x the
  student's average" to the excused column. It says to subtract a placeholder only when a grade is entered
  or the work is never handed in. So she keeps both credits, and **passes with 75.00** until the next
  update. All ungraded work has a placeholder, so this happens whenever any is excused by hand. In
  example/, excusing 004's Final app takes him from 77.59 to 103.99 of 100.

### What was tried
- Following by-hand.txt to the letter, to excuse work, enter a score and add an assignment, and comparing
  the totals with the program's own.
- Every id of up to 4 characters (67,242) and every heading of up to 3 (3,738), from 18 characters such as
  quotes, separators, formula signs and NUL, with no whitespace at the ends. The summary listed as many
  as were altered, and an update gave the same gradebook.csv. No odd name changed an id or an amount.
- Options in different orders, 18 odd names for folders and files, `.`, `..`, and empty paths.
- UTF-16, Windows Arabic, bare CRs, `sep=;`, decimal commas, `50%`, `5/10`, an unclosed quote, a repeated
  header and a terminal escape in scores.csv. All were refused.
- A run killed while saving. It left only a private, hidden folder, which the next run removed.
- For 100 students: 5,000 assignments at the one-point minimum, 2,500 drops, and 1,000 categories. Also an
  update with 400,000 unclear cells. Each took under a second.

### For the owner to decide
These add to the ten above, worst first. Each has one category with no drop, quizzes out of 10, and
`--total 100 --pass 60`.

11. **A teacher who enters grades by hand can get the opposite result from an update.** by-hand.txt says
    that "the grade decides" only of students who have a correction today. With marks of 2, 8 and awaiting,
    a new 8 makes 59.60 points, which it calls a fail, though the grade passes at 60.00%. Marks of 10, 7
    and a new 0.9 make 60.07, though the grade fails at 59.66%. Should that rule be given for everyone?
12. **Rounding can move a student by 12 points, with no "Check:".** Of 70 equal quizzes, the first 30 get
    2 points and the rest get 1. A student with 3s on the first 30 and 10s after goes from 70% to 60%. One
    with 10s and then 3s goes from 60% to 72%. Both still pass, and only standings.csv shows the second.
    Should a larger `--total` be advised here too?
13. **Adding an assignment as by-hand.txt says can inflate old scores.** It says to move points within the
    category, but not to scale the cells that are filled in. Two 5s are 25.00 of 50 each. With a third
    quiz they're 25.00 of 34 and of 33. An update refuses that until the quiz is added to the folder's
    files. Then it records 7.353 and 7.5758, and a fail at 50% passes at 74.64%. The summary lists those.
14. **A different `--pass` in a later update changes results without a word.** Marks of 5 and 6 fail at 55%.
    Update their update's folder with `--pass 50`, and they pass. The summary says only "Updated 1 student,
    with 0 new scores", and doesn't show the pass mark. A different `--total` is refused.
15. **An update doesn't notice that a row has another student's name.** Swap two rows except for their ids,
    as a sort that missed that column does. Each student gets the other's new scores, and one fails on
    them. The summary lists the standing, but not that the names differ.
16. **Any unknown id becomes a student,** even an "Average" row, or a second row for 1 with an invisible
    right-to-left mark after the id. The summary lists that one as a new student 1, who has the new score.

Item 9 holds for an update's file too: with no adjustment columns, a last cell cut from 45 to 4 is accepted.
