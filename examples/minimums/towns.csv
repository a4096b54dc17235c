name,x_km,y_km,demand_mbps,minimum_mbps
Ash,0,0,1000,600
Birch,1,0,500,
Cedar,2,0,100,100
