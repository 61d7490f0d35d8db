#!/bin/sh
# Runs the built program, $PROGRAM, on a real disk. It starts in an empty folder.
set -eu
umask 022

mkdir old
printf 'category,weight,drop\nQuizzes,100,1\n' > old/categories.csv
printf 'assignment,category,out of\nA,Quizzes,10\nB,Quizzes,10\n' > old/assignments.csv
printf 'id,name,A,B\n1,Amal,2,7\n' > old/scores.csv

"$PROGRAM" old --total 100 --pass 60 --out new > printed
grep -q '^1,Amal,10.00,35.00,0.00,0.00,25.00,0.00' new/gradebook.csv

# The results are private, and Excel can tell that the tables are UTF-8. An empty folder will do too.
mkdir empty
"$PROGRAM" old --total 100 --pass 60 --out empty > printed
diff -r new empty
for file in new/* empty/*; do
  [ "$(ls -l "$file" | cut -c 1-10)" = -rw------- ]
done
for table in new/*.csv; do
  [ "$(head -c 3 "$table")" = "$(printf '\357\273\277')" ]
done

# A second run leaves the first one's results alone.
cp new/gradebook.csv first
code=0
"$PROGRAM" old --total 200 --pass 60 --out new 2> complaint || code=$?
[ "$code" = 3 ]
grep -q 'already exists' complaint
cmp first new/gradebook.csv

# Nor is a file replaced, or a folder that's reached by a link.
ln -s new link
for taken in first link; do
  code=0
  "$PROGRAM" old --total 200 --pass 60 --out "$taken" 2> complaint || code=$?
  [ "$code" = 3 ]
  cmp first empty/gradebook.csv
  diff -r new empty
done

# --cap-scores takes no value, so the folder can follow it.
"$PROGRAM" --cap-scores old --total 100 --pass 60 --out capped > printed
grep -q 'Adjustment: extra credit' capped/gradebook.csv

"$PROGRAM" --help | grep -q usage
