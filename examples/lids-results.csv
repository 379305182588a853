run,trial,Melt temperature,Mold temperature,Injection speed,Hold pressure,Hold time,Cooling time,Back pressure,Screw speed,Drying time,Regrind,Gate,Resin lot,result
1,21,220 °C,60 °C,50 mm/s,60 MPa,3 s,10 s,5 MPa,100 rpm,4 h,none,narrow,old,1.67
2,32,220 °C,40 °C,50 mm/s,40 MPa,3 s,10 s,5 MPa,60 rpm,2 h,none,narrow,old,1.31
3,13,220 °C,60 °C,80 mm/s,60 MPa,3 s,20 s,10 MPa,60 rpm,4 h,one fifth,narrow,old,0.88
4,11,220 °C,60 °C,80 mm/s,40 MPa,3 s,20 s,5 MPa,100 rpm,2 h,none,wide,new,1.12
5,18,240 °C,40 °C,80 mm/s,60 MPa,3 s,10 s,5 MPa,100 rpm,2 h,one fifth,wide,old,1.10
6,20,240 °C,40 °C,50 mm/s,40 MPa,6 s,10 s,5 MPa,100 rpm,2 h,none,wide,new,1.24
7,1,240 °C,60 °C,80 mm/s,60 MPa,6 s,20 s,10 MPa,100 rpm,4 h,one fifth,wide,new,1.02
8,6,220 °C,40 °C,50 mm/s,60 MPa,6 s,20 s,10 MPa,100 rpm,2 h,none,narrow,new,0.82
9,22,240 °C,40 °C,50 mm/s,60 MPa,6 s,10 s,10 MPa,60 rpm,4 h,one fifth,narrow,old,1.11
10,15,220 °C,60 °C,50 mm/s,40 MPa,6 s,20 s,10 MPa,60 rpm,4 h,none,narrow,new,1.11
11,8,220 °C,40 °C,80 mm/s,40 MPa,3 s,20 s,10 MPa,100 rpm,2 h,one fifth,narrow,old,1.01
12,14,240 °C,40 °C,80 mm/s,60 MPa,6 s,20 s,5 MPa,100 rpm,4 h,none,narrow,old,0.81
13,30,220 °C,40 °C,80 mm/s,60 MPa,6 s,10 s,5 MPa,60 rpm,2 h,one fifth,narrow,new,1.14
14,25,240 °C,60 °C,50 mm/s,60 MPa,6 s,10 s,5 MPa,60 rpm,4 h,none,wide,new,1.62
15,7,240 °C,60 °C,80 mm/s,40 MPa,6 s,20 s,5 MPa,60 rpm,2 h,none,narrow,old,1.05
16,5,240 °C,60 °C,50 mm/s,60 MPa,3 s,20 s,5 MPa,60 rpm,2 h,one fifth,narrow,new,0.91
17,27,240 °C,60 °C,80 mm/s,40 MPa,3 s,10 s,5 MPa,60 rpm,4 h,one fifth,wide,old,1.74
18,31,240 °C,60 °C,50 mm/s,40 MPa,6 s,10 s,10 MPa,100 rpm,2 h,one fifth,narrow,old,1.73
19,17,220 °C,60 °C,80 mm/s,60 MPa,6 s,10 s,10 MPa,60 rpm,2 h,none,wide,old,1.59
20,19,220 °C,60 °C,50 mm/s,40 MPa,3 s,10 s,10 MPa,60 rpm,2 h,one fifth,wide,new,1.80
21,16,240 °C,40 °C,50 mm/s,40 MPa,3 s,20 s,5 MPa,100 rpm,4 h,one fifth,narrow,new,0.94
22,12,240 °C,40 °C,80 mm/s,40 MPa,6 s,20 s,10 MPa,60 rpm,2 h,one fifth,wide,new,0.93
23,4,220 °C,40 °C,50 mm/s,40 MPa,6 s,20 s,5 MPa,60 rpm,4 h,one fifth,wide,old,0.95
24,10,240 °C,40 °C,50 mm/s,60 MPa,3 s,20 s,10 MPa,60 rpm,2 h,none,wide,old,0.74
25,3,240 °C,60 °C,50 mm/s,40 MPa,3 s,20 s,10 MPa,100 rpm,4 h,none,wide,old,1.07
26,2,220 °C,40 °C,80 mm/s,60 MPa,3 s,20 s,5 MPa,60 rpm,4 h,none,wide,new,0.82
27,24,240 °C,40 °C,80 mm/s,40 MPa,3 s,10 s,10 MPa,60 rpm,4 h,none,narrow,new,1.29
28,28,220 °C,40 °C,80 mm/s,40 MPa,6 s,10 s,10 MPa,100 rpm,4 h,none,wide,old,1.21
29,29,240 °C,60 °C,80 mm/s,60 MPa,3 s,10 s,10 MPa,100 rpm,2 h,none,narrow,new,1.65
30,26,220 °C,40 °C,50 mm/s,60 MPa,3 s,10 s,10 MPa,100 rpm,4 h,one fifth,wide,new,1.01
31,9,220 °C,60 °C,50 mm/s,60 MPa,6 s,20 s,5 MPa,100 rpm,2 h,one fifth,wide,old,0.90
32,23,220 °C,60 °C,80 mm/s,40 MPa,6 s,10 s,5 MPa,100 rpm,4 h,one fifth,narrow,new,1.70
