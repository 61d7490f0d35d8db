id,name,Quiz 1,Quiz 2,Quiz 3,HTML lab,Python lab,Website,Final app
001,Amal Haddad,9,10,8,19,23,46,90
002,Omar Khalil,missing,8,7,13,15,30,58
003,ليلى ناصر,EX,EX,8,EX,19,38,70
004,Yusuf Idris,7,6,8,16,18,40,pending
005,Rana Saleh,6,6,6,15,12,30,60
006,Samir Awad,4,3,missing,10,11,25,48
007,Hiba Osman,EX,EX,EX,EX,EX,EX,
