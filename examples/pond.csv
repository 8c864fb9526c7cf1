date,length,count
2026-03-16,10.5,2
2026-03-16,11,2
2026-03-16,11.5,4
2026-03-16,12,6
2026-03-16,12.5,9
2026-03-16,13,12
2026-03-16,13.5,4
2026-03-16,14,2
2026-03-16,14.5,5
2026-03-16,15,3
2026-03-16,15.5,2
2026-03-16,16,2
2026-03-16,17,3
2026-03-16,17.5,2
2026-03-16,18,8
2026-03-16,18.5,5
2026-03-16,19,9
2026-03-16,19.5,4
2026-03-16,20,7
2026-03-16,20.5,9
2026-03-16,21,8
2026-03-16,21.5,9
2026-03-16,22,7
2026-03-16,22.5,3
2026-03-16,23,7
2026-03-16,23.5,5
2026-03-16,24,3
2026-03-16,24.5,3
2026-03-16,25,1
2026-03-16,25.5,1
2026-03-16,26.5,2
2026-03-16,27,3
2026-03-16,27.5,3
2026-03-16,28,1
2026-03-16,28.5,7
2026-03-16,29,4
2026-03-16,29.5,8
2026-03-16,30,9
2026-03-16,30.5,5
2026-03-16,31,4
2026-03-16,31.5,9
2026-03-16,32,1
2026-03-16,32.5,1
2026-03-16,33,2
2026-03-16,33.5,2
2026-03-16,34.5,2
2026-03-16,36,1
2026-04-15,11.5,1
2026-04-15,12.5,1
2026-04-15,13,4
2026-04-15,13.5,8
2026-04-15,14,9
2026-04-15,14.5,13
2026-04-15,15,17
2026-04-15,15.5,7
2026-04-15,16,6
2026-04-15,16.5,9
2026-04-15,17,1
2026-04-15,17.5,2
2026-04-15,18,2
2026-04-15,18.5,1
2026-04-15,19.5,3
2026-04-15,20,5
2026-04-15,20.5,3
2026-04-15,21,9
2026-04-15,21.5,6
2026-04-15,22,14
2026-04-15,22.5,15
2026-04-15,23,9
2026-04-15,23.5,13
2026-04-15,24,6
2026-04-15,24.5,5
2026-04-15,25,3
2026-04-15,25.5,4
2026-04-15,26,3
2026-04-15,26.5,1
2026-04-15,27,1
2026-04-15,28,1
2026-04-15,28.5,2
2026-04-15,29,1
2026-04-15,29.5,2
2026-04-15,30,1
2026-04-15,30.5,1
2026-04-15,31,5
2026-04-15,31.5,7
2026-04-15,32,6
2026-04-15,32.5,2
2026-04-15,33,7
2026-04-15,33.5,7
2026-04-15,34,3
2026-04-15,34.5,6
2026-04-15,35,5
2026-04-15,35.5,3
2026-04-15,36,2
2026-04-15,37,1
2026-04-15,37.5,1
2026-04-15,38,1
2026-05-14,14,1
2026-05-14,14.5,1
2026-05-14,15,10
2026-05-14,15.5,9
2026-05-14,16,19
2026-05-14,16.5,15
2026-05-14,17,14
2026-05-14,17.5,10
2026-05-14,18,12
2026-05-14,18.5,12
2026-05-14,19,4
2026-05-14,19.5,3
2026-05-14,20.5,1
2026-05-14,21,1
2026-05-14,21.5,3
2026-05-14,22.5,5
2026-05-14,23,7
2026-05-14,23.5,5
2026-05-14,24,15
2026-05-14,24.5,13
2026-05-14,25,9
2026-05-14,25.5,15
2026-05-14,26,10
2026-05-14,26.5,13
2026-05-14,27,4
2026-05-14,27.5,5
2026-05-14,28,1
2026-05-14,28.5,1
2026-05-14,29,1
2026-05-14,30,2
2026-05-14,30.5,1
2026-05-14,31.5,5
2026-05-14,32,2
2026-05-14,32.5,2
2026-05-14,33,8
2026-05-14,33.5,7
2026-05-14,34,8
2026-05-14,34.5,7
2026-05-14,35,5
2026-05-14,35.5,6
2026-05-14,36,2
2026-05-14,36.5,3
2026-05-14,37,8
2026-05-14,37.5,3
2026-05-14,38,2
2026-05-14,38.5,1
2026-05-14,39.5,1
2026-06-15,15.5,1
2026-06-15,16.5,1
2026-06-15,17,4
2026-06-15,17.5,8
2026-06-15,18,14
2026-06-15,18.5,11
2026-06-15,19,12
2026-06-15,19.5,21
2026-06-15,20,11
2026-06-15,20.5,10
2026-06-15,21,8
2026-06-15,21.5,3
2026-06-15,22,4
2026-06-15,22.5,3
2026-06-15,23,1
2026-06-15,25,8
2026-06-15,25.5,8
2026-06-15,26,8
2026-06-15,26.5,7
2026-06-15,27,11
2026-06-15,27.5,9
2026-06-15,28,12
2026-06-15,28.5,5
2026-06-15,29,5
2026-06-15,29.5,3
2026-06-15,30,4
2026-06-15,30.5,5
2026-06-15,31,5
2026-06-15,32,3
2026-06-15,32.5,1
2026-06-15,33,1
2026-06-15,33.5,1
2026-06-15,34,2
2026-06-15,34.5,3
2026-06-15,35,5
2026-06-15,35.5,4
2026-06-15,36,5
2026-06-15,36.5,9
2026-06-15,37,6
2026-06-15,37.5,7
2026-06-15,38,4
2026-06-15,38.5,2
2026-06-15,39,5
2026-06-15,39.5,7
2026-06-15,40,4
2026-06-15,40.5,1
2026-06-15,41,3
2026-06-15,41.5,3
2026-06-15,42,1
2026-06-15,42.5,1
2026-06-15,43,1
2026-06-15,43.5,1
2026-07-15,11,1
2026-07-15,11.5,5
2026-07-15,12,11
2026-07-15,12.5,11
2026-07-15,13,9
2026-07-15,13.5,7
2026-07-15,14,3
2026-07-15,14.5,4
2026-07-15,17,1
2026-07-15,17.5,1
2026-07-15,18,1
2026-07-15,18.5,4
2026-07-15,19,3
2026-07-15,19.5,6
2026-07-15,20,11
2026-07-15,20.5,10
2026-07-15,21,13
2026-07-15,21.5,15
2026-07-15,22,17
2026-07-15,22.5,13
2026-07-15,23,6
2026-07-15,23.5,4
2026-07-15,24,5
2026-07-15,24.5,4
2026-07-15,25,1
2026-07-15,26,2
2026-07-15,26.5,4
2026-07-15,27,1
2026-07-15,27.5,8
2026-07-15,28,9
2026-07-15,28.5,8
2026-07-15,29,12
2026-07-15,29.5,8
2026-07-15,30,10
2026-07-15,30.5,5
2026-07-15,31,7
2026-07-15,31.5,10
2026-07-15,32,3
2026-07-15,32.5,2
2026-07-15,33,3
2026-07-15,33.5,2
2026-07-15,34,1
2026-07-15,34.5,2
2026-07-15,36,2
2026-07-15,36.5,5
2026-07-15,37,5
2026-07-15,37.5,5
2026-07-15,38,6
2026-07-15,38.5,5
2026-07-15,39,6
2026-07-15,39.5,5
2026-07-15,40,6
2026-07-15,40.5,7
2026-07-15,41,3
2026-07-15,41.5,5
2026-07-15,42,5
2026-07-15,42.5,1
2026-07-15,43.5,2
2026-07-15,44,1
2026-07-15,44.5,2
2026-07-15,45,2
2026-08-17,12,2
2026-08-17,12.5,1
2026-08-17,13,8
2026-08-17,13.5,10
2026-08-17,14,16
2026-08-17,14.5,17
2026-08-17,15,17
2026-08-17,15.5,17
2026-08-17,16,10
2026-08-17,16.5,9
2026-08-17,17,5
2026-08-17,17.5,4
2026-08-17,18,1
2026-08-17,18.5,1
2026-08-17,19,1
2026-08-17,20,1
2026-08-17,20.5,3
2026-08-17,21,6
2026-08-17,21.5,11
2026-08-17,22,11
2026-08-17,22.5,10
2026-08-17,23,9
2026-08-17,23.5,18
2026-08-17,24,22
2026-08-17,24.5,5
2026-08-17,25,10
2026-08-17,25.5,7
2026-08-17,26,10
2026-08-17,26.5,4
2026-08-17,27.5,3
2026-08-17,28.5,2
2026-08-17,29,4
2026-08-17,29.5,1
2026-08-17,30,6
2026-08-17,30.5,8
2026-08-17,31,3
2026-08-17,31.5,14
2026-08-17,32,13
2026-08-17,32.5,8
2026-08-17,33,5
2026-08-17,33.5,5
2026-08-17,34,5
2026-08-17,34.5,5
2026-08-17,35,4
2026-08-17,35.5,2
2026-08-17,36,5
2026-08-17,36.5,3
2026-08-17,37.5,4
2026-08-17,38,2
2026-08-17,38.5,2
2026-08-17,39,3
2026-08-17,39.5,1
2026-08-17,40,1
2026-08-17,40.5,3
2026-08-17,41,5
2026-08-17,41.5,5
2026-08-17,42,7
2026-08-17,42.5,7
2026-08-17,43,4
2026-08-17,43.5,3
2026-08-17,44,3
2026-08-17,44.5,6
2026-08-17,45.5,5
2026-08-17,46,2
2026-08-17,46.5,4
2026-08-17,47,2
2026-08-17,47.5,1
2026-08-17,48,3
2026-08-17,48.5,3
2026-08-17,49,1
2026-09-15,13,1
2026-09-15,13.5,1
2026-09-15,14,1
2026-09-15,14.5,6
2026-09-15,15,7
2026-09-15,15.5,9
2026-09-15,16,16
2026-09-15,16.5,18
2026-09-15,17,14
2026-09-15,17.5,18
2026-09-15,18,14
2026-09-15,18.5,11
2026-09-15,19,4
2026-09-15,19.5,3
2026-09-15,20,2
2026-09-15,20.5,2
2026-09-15,21.5,1
2026-09-15,23,3
2026-09-15,23.5,5
2026-09-15,24,9
2026-09-15,24.5,10
2026-09-15,25,11
2026-09-15,25.5,9
2026-09-15,26,12
2026-09-15,26.5,18
2026-09-15,27,6
2026-09-15,27.5,7
2026-09-15,28,6
2026-09-15,28.5,8
2026-09-15,29,3
2026-09-15,29.5,5
2026-09-15,31,2
2026-09-15,31.5,5
2026-09-15,32,9
2026-09-15,32.5,3
2026-09-15,33,6
2026-09-15,33.5,10
2026-09-15,34,15
2026-09-15,34.5,10
2026-09-15,35,7
2026-09-15,35.5,5
2026-09-15,36,9
2026-09-15,36.5,5
2026-09-15,37,4
2026-09-15,37.5,6
2026-09-15,38,3
2026-09-15,39,1
2026-09-15,40,1
2026-10-14,15.5,2
2026-10-14,16,6
2026-10-14,16.5,8
2026-10-14,17,7
2026-10-14,17.5,10
2026-10-14,18,18
2026-10-14,18.5,25
2026-10-14,19,24
2026-10-14,19.5,11
2026-10-14,20,9
2026-10-14,20.5,17
2026-10-14,21,6
2026-10-14,21.5,3
2026-10-14,22,2
2026-10-14,22.5,1
2026-10-14,23,3
2026-10-14,23.5,2
2026-10-14,24,1
2026-10-14,24.5,1
2026-10-14,25,4
2026-10-14,25.5,4
2026-10-14,26,11
2026-10-14,26.5,13
2026-10-14,27,9
2026-10-14,27.5,15
2026-10-14,28,10
2026-10-14,28.5,5
2026-10-14,29,11
2026-10-14,29.5,8
2026-10-14,30,10
2026-10-14,30.5,2
2026-10-14,31,4
2026-10-14,31.5,1
2026-10-14,32,1
2026-10-14,32.5,2
2026-10-14,33,1
2026-10-14,33.5,6
2026-10-14,34,5
2026-10-14,34.5,10
2026-10-14,35,7
2026-10-14,35.5,4
2026-10-14,36,10
2026-10-14,36.5,7
2026-10-14,37,8
2026-10-14,37.5,5
2026-10-14,38,9
2026-10-14,38.5,8
2026-10-14,39,7
2026-10-14,39.5,7
2026-10-14,40,1
2026-10-14,40.5,5
2026-10-14,41,2
2026-10-14,41.5,1
2026-10-14,42,2
2026-10-14,43,1
