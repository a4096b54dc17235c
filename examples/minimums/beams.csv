beam,x_km,y_km,radius_km,capacity_mbps,band,load_mbps,band_count,separation_km
1,0,0,10,350,A,350,4,50
