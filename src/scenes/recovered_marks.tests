// Which mark an update records for points that were rounded.
import server/scenarios { run_command, write_file }
import ./courses { course_of, quizzes }
import ./machine { printed_by, updating, with_course }

test "rounding in an update takes nobody across the pass mark" with scenarios {
  labs = course_of("Labs,100,0\n", "L1,Labs,10\nL2,Labs,10\nL3,Labs,10\n")
  with_course(labs.with_students("a,Amal,,,\nb,Omar,5.99,6,6\nc,Rana,6.01,6.01,5.98\n"), () => {
    write_file(
      "e.csv",
      """
        id,name,L1,L2,L3
        ,Points possible,3,3,3
        a,Amal,1,2.2,2.2
        b,Omar,1.80,1.80,1.80
        c,Rana,1.80,1.80,1.79
        """,
    )
    expect run_command("old --total 9 --pass 60 --update e.csv --out new").stdout == """
      Updated 3 students, with 3 new scores.

      These standings changed.

          id  was       now          name
          a   no grade  pass 60.06%  Amal

      Saved in new. Teachers should read by-hand.txt there.

      """
  })
}

test "a new mark that's just enough to pass still is, after its points were rounded"
    with scenarios {
  with_course(quizzes([30, 30, 30]).with_students("001,Amal,,17,18\n"), () => {
    write_file("e.csv", "id,name,Q1,Q2,Q3\n,Points possible,34,33,33\n001,Amal,21.53,18.70,19.80\n")
    expect printed_by(updating) == """
      Updated 1 student, with 1 new score.

      These standings changed.

          id   was          now          name
          001  fail 58.33%  pass 60.00%  Amal

      Saved in new. Teachers should read by-hand.txt there.

      """
  })
}

test "rounding a new mark's points doesn't change which score is dropped" with scenarios {
  students = "001,Amal,,5,15\n002,Omar,10,5,15\n"
  with_course(quizzes([60, 15, 15], drops: 1).with_students(students), () => {
    write_file(
      "e.csv",
      """
        id,name,Q1,Q2,Q3
        ,Points possible,134,33,33
        001,Amal,44.67,11.00,33.00
        002,Omar,44.67,11.00,33.00
        """,
    )
    expect printed_by("old --total 200 --pass 60 --update e.csv --out new") == """
      Updated 2 students, with 1 new score.

      These marks changed.

          id   was  now  assignment
          002  10   20   Q1

      Saved in new. Teachers should read by-hand.txt there.

      """
  })
}

test "a changed mark has the fewest decimal places, and an untouched one keeps its own"
    with scenarios {
  with_course(quizzes([10, 10, 10]).with_students("001,Amal,5,5,5\n002,Omar,6.3324,5,5\n"), () => {
    write_file(
      "e.csv",
      """
        id,name,Q1,Q2,Q3
        ,Points possible,34,33,33
        001,Amal,25.50,20.00,10.01
        002,Omar,21.53,16.50,16.50
        """,
    )
    expect printed_by(updating) == """
      Updated 2 students, with 0 new scores.

      These marks changed.

          id   was  now    assignment
          001  5    7.5    Q1
          001  5    6.06   Q2
          001  5    3.034  Q3

      Saved in new. Teachers should read by-hand.txt there.

      """
  })
}
