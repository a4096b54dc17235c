name,x_km,y_km,demand_mbps
Madrid,0,0,1500
Barcelona,490,108,950
Lisboa,-472,-189,820
Valencia,285,-106,560
Porto,-411,81,520
Sevilla,-202,-337,480
Málaga,-64,-411,370
Bilbao,62,316,340
Zaragoza,234,137,310
Murcia,225,-271,260
Palma,544,-95,290
Alicante,281,-230,190
Oviedo,-174,327,210
Vigo,-413,202,180
A Coruña,-381,327,170
Granada,9,-360,160
Valladolid,-85,137,150
Córdoba,-95,-282,140
Cádiz,-231,-433,130
Pamplona,168,266,120
Santander,-8,338,110
Coimbra,-402,-23,100
Faro,-376,-378,110
Almería,110,-398,90
Tarragona,415,78,90
Girona,539,173,80
Badajoz,-283,-171,70
Salamanca,-165,61,70
Burgos,0,214,70
León,-153,242,60
Albacete,159,-159,60
Toledo,-28,-62,50
Cáceres,-229,-105,40
Eivissa,444,-168,60
Soria,103,149,20
Teruel,219,-8,20
