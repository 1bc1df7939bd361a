pantry,days,area,cases,min_days_left
Eastside Pantry,Mon Thu,Cooler,120,1
Eastside Pantry,Mon Thu,Freezer,40,7
Eastside Pantry,Mon Thu,Dry,90,14
Hope Kitchen,Mon Wed Fri,Cooler,60,0
Hope Kitchen,Wed,Freezer,30,0
St. Brigid's,Tue Fri,Cooler,100,2
St. Brigid's,Tue Fri,Dry,120,14
Riverside School,Wed,Cooler,80,2
Riverside School,Wed,Dry,60,14
Mobile Market,Sat,Cooler,140,1
Mobile Market,Sat,Freezer,50,7
