pond,date,length,count
North,2026-06-01,15,2
North,2026-06-01,16,10
North,2026-06-01,17,15
North,2026-06-01,18,10
North,2026-06-01,19,2
South,2026-06-01,21,2
South,2026-06-01,22,10
South,2026-06-01,23,15
South,2026-06-01,24,10
South,2026-06-01,25,2
North,2026-07-01,18,2
North,2026-07-01,19,10
North,2026-07-01,20,15
North,2026-07-01,21,10
North,2026-07-01,22,2
South,2026-07-01,23,2
South,2026-07-01,24,10
South,2026-07-01,25,15
South,2026-07-01,26,10
South,2026-07-01,27,2
