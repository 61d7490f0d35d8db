assignment,category,out of
Quiz 1,Quizzes,10
Quiz 2,Quizzes,10
Quiz 3,Quizzes,10
HTML lab,Labs,20
Python lab,Labs,25
Website,Projects,50
Final app,Projects,100
