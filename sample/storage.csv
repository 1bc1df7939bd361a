area,pallets
Cooler,24
Freezer,12
Dry,30
