instrument,key,low_hz,high_hz
jublag,1 ding,278,285
jublag,2 dong,297.4,305
jublag,3 deng,330,350
jublag,4 dung,413.3,419.8
