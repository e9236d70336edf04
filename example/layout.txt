# The convoy and base each keep a copy of this file.
limit 160

record position urgent
  time      time
  lat       number 4
  lon       number 4
  altitude  number
  km        number 1

record fuel important
  vehicle   choice T1 T2 T3 T4 sled
  litres    number 1
  hours     number 1

record fault important
  vehicle   choice T1 T2 T3 T4 sled
  state     choice watching limping stopped mended
  note      text

record weather routine
  time      time
  temp      number 1
  wind      number
  sky       choice clear cloudy drifting whiteout

record remark routine
  note      text
