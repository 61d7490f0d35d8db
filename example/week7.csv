id,name,Quiz 1,Quiz 2,Quiz 3,HTML lab,Python lab,Website,Final app
,Points possible,7,7,6,13,17,17,33
001,Amal Haddad,6.30,7.00,4.80,12.35,15.64,15.64,29.70
002,Omar Khalil,0.00,5.60,4.20,8.45,10.20,10.20,19.14
003,ليلى ناصر,,,4.80,,12.92,12.92,23.10
004,Yusuf Idris,4.90,4.20,4.80,10.40,12.24,13.60,28.05
005,Rana Saleh,4.20,4.20,3.60,9.75,8.16,10.20,19.80
006,Samir Awad,2.80,2.10,0.00,6.50,7.48,8.50,15.84
007,Hiba Osman,,,,,,,23.76
