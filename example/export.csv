time,host,le,count
2025-03-04T09:00:00Z,web-1,0.1,5000
2025-03-04T09:00:00Z,web-1,0.3,5900
2025-03-04T09:00:00Z,web-1,0.5,5920
2025-03-04T09:00:00Z,web-1,1,5925
2025-03-04T09:00:00Z,web-1,+Inf,5925
2025-03-04T09:00:00Z,web-2,0.1,4000
2025-03-04T09:00:00Z,web-2,0.3,4700
2025-03-04T09:00:00Z,web-2,0.5,4710
2025-03-04T09:00:00Z,web-2,1,4712
2025-03-04T09:00:00Z,web-2,+Inf,4712
2025-03-04T10:00:00Z,web-1,0.1,5800
2025-03-04T10:00:00Z,web-1,0.3,6896
2025-03-04T10:00:00Z,web-1,0.5,6919
2025-03-04T10:00:00Z,web-1,1,6925
2025-03-04T10:00:00Z,web-1,+Inf,6925
2025-03-04T10:00:00Z,web-2,0.1,4750
2025-03-04T10:00:00Z,web-2,0.3,5698
2025-03-04T10:00:00Z,web-2,0.5,5710
2025-03-04T10:00:00Z,web-2,1,5712
2025-03-04T10:00:00Z,web-2,+Inf,5712
2025-03-04T11:00:00Z,web-1,0.1,6100
2025-03-04T11:00:00Z,web-1,0.3,7496
2025-03-04T11:00:00Z,web-1,0.5,7669
2025-03-04T11:00:00Z,web-1,1,7875
2025-03-04T11:00:00Z,web-1,+Inf,7925
2025-03-04T11:00:00Z,web-2,0.1,200
2025-03-04T11:00:00Z,web-2,0.3,350
2025-03-04T11:00:00Z,web-2,0.5,420
2025-03-04T11:00:00Z,web-2,1,480
2025-03-04T11:00:00Z,web-2,+Inf,500
2025-03-04T12:00:00Z,web-1,0.1,6700
2025-03-04T12:00:00Z,web-1,0.3,8436
2025-03-04T12:00:00Z,web-1,0.5,8667
2025-03-04T12:00:00Z,web-1,1,8875
2025-03-04T12:00:00Z,web-1,+Inf,8925
2025-03-04T12:00:00Z,web-2,0.1,850
2025-03-04T12:00:00Z,web-2,0.3,1310
2025-03-04T12:00:00Z,web-2,0.5,1419
2025-03-04T12:00:00Z,web-2,1,1480
2025-03-04T12:00:00Z,web-2,+Inf,1500
2025-03-04T13:00:00Z,web-1,0.1,700
2025-03-04T13:00:00Z,web-1,0.25,960
2025-03-04T13:00:00Z,web-1,1,1000
2025-03-04T13:00:00Z,web-1,+Inf,1000
2025-03-04T13:00:00Z,web-2,0.1,1630
2025-03-04T13:00:00Z,web-2,0.3,2307
2025-03-04T13:00:00Z,web-2,0.5,2419
2025-03-04T13:00:00Z,web-2,1,2480
2025-03-04T13:00:00Z,web-2,+Inf,2500
2025-03-04T14:00:00Z,web-1,0.1,1520
2025-03-04T14:00:00Z,web-1,0.25,1956
2025-03-04T14:00:00Z,web-1,1,2000
2025-03-04T14:00:00Z,web-1,+Inf,2000
2025-03-04T14:00:00Z,web-2,0.1,790
2025-03-04T14:00:00Z,web-2,0.25,998
2025-03-04T14:00:00Z,web-2,1,1000
2025-03-04T14:00:00Z,web-2,+Inf,1000
