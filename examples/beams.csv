beam,x_km,y_km,radius_km,capacity_mbps,band,load_mbps,band_count,separation_km
1,0,0,60,1000,A,1000,4,200
2,480,120,60,1000,A,950,4,200
3,-460,-180,60,1000,A,820,4,200
4,-40,80,140,1000,B,790,4,200
5,-400,160,180,1000,C,870,4,200
6,260,-180,140,1000,C,1000,4,200
7,-140,-380,140,1000,D,1000,4,200
8,140,240,160,1000,D,790,4,200
