instrument,key,low_hz,high_hz,tone
jegogan,1 ding,138.5,146.2,ding 1
jegogan,2 dong,148.5,150.9,dong 1
jegogan,3 deng,164.4,171.4,deng 1
jegogan,4 dung,205.6,213.2,dung 1
jegogan,5 dang,218.2,224.5,dang 1
jublag,1 ding,278.0,285.0,ding 2
jublag,2 dong,297.4,305.0,dong 2
jublag,3 deng,330.0,341.6,deng 2
jublag,4 dung,413.3,420.3,dung 2
jublag,5 dang,438.1,445.1,dang 2
pemade,1 dong,298.0,304.7,dong 2
pemade,2 deng,330.3,336.0,deng 2
pemade,3 dung,412.2,419.2,dung 2
pemade,4 dang,438.6,445.1,dang 2
pemade,5 ding,558.0,565.0,ding 3
pemade,6 dong,596.7,603.7,dong 3
pemade,7 deng,660.4,668.7,deng 3
pemade,8 dung,827.8,834.2,dung 3
pemade,9 dang,882.3,889.3,dang 3
pemade,10 ding,1121.8,1128.8,ding 4
kantilan,1 dong,598.5,604.9,dong 3
kantilan,2 deng,662.1,669.1,deng 3
kantilan,3 dung,827.3,834.3,dung 3
kantilan,4 dang,878.5,887.3,dang 3
kantilan,5 ding,1117.6,1124.6,ding 4
kantilan,6 dong,1195.8,1204.9,dong 4
kantilan,7 deng,1326.4,1331.2,deng 4
kantilan,8 dung,1662.1,1669.1,dung 4
kantilan,9 dang,1766.0,1764.5,dang 4
kantilan,10 ding,2244.0,2253.6,ding 5
