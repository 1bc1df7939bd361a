food,area,cases,cases_per_pallet,use_by
Bagged salad,Cooler,200,50,2027-01-12
Milk,Cooler,300,60,2027-01-16
Cottage cheese,Cooler,420,70,2027-01-20
Eggs,Cooler,240,60,2027-02-05
Chicken thighs,Freezer,360,40,2027-05-30
Rice,Dry,500,50,2028-03-01
Canned beans,Dry,720,80,2028-09-30
Cereal,Dry,180,36,2027-03-15
