year,lower,upper,filers,income,tax
2014,0,15000,272199,2813469183,68015180
2014,15000,40000,579058,14820250711,1176454910
2014,40000,80000,262170,14394841949,2122693387
2014,80000,200000,90222,10173135083,2296343425
2014,200000,1000000,10132,2994946323,989566205
2014,1000000,,86,133561121,56969524
2019,0,15000,232384,2443529357,61087073
2019,15000,40000,595497,15498037954,1243233839
2019,40000,80000,320241,17736987979,2631290165
2019,80000,200000,131213,14976442942,3405746098
2019,200000,1000000,17124,5153874759,1713259380
2019,1000000,,201,309086336,131766421
2024,0,15000,208930,2132733615,51169253
2024,15000,40000,516304,13609287027,1100678015
2024,40000,80000,351258,19800609477,2972569829
2024,80000,200000,216533,25780736326,6008702222
2024,200000,1000000,55316,18492905725,6351938871
2024,1000000,,2044,3875025241,1669298439
