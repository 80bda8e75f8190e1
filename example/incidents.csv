name,start,end,target
db failover,2025-03-04T10:00:00Z,2025-03-04T11:00:00Z,
slow checkout,2025-03-04T11:30:00Z,2025-03-04T13:00:00Z,p95=0.5
last year,2024-03-04T09:00:00Z,2024-03-04T10:00:00Z,
