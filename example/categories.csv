category,weight,drop
Quizzes,20%,1
Labs,30%,0
Projects,50%,0
