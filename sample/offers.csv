donor,food,area,pallets,cases_per_pallet,arrives,use_by
Meadow Dairy,Yogurt,Cooler,10,80,2027-01-12,2027-01-19
Polar Foods,Frozen peas,Freezer,8,60,2027-01-13,2027-08-31
Corner Bakery,Cream cakes,Cooler,2,40,2027-01-16,2027-01-17
Valley Mills,Pasta,Dry,6,70,2027-01-18,2028-06-30
Sunrise Farms,Orange juice,Cooler,12,60,2027-01-20,2027-01-25
