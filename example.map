# Mulga Shire, which is made up. Each road lists its marks by km, from one end to the other.

road river
  0     town      mulga
  18    property  bindara
  31.5  creek     sandy-creek
  45    place     tank-turnoff
  62    property  coolibah
  80    place     four-ways

road stock-route
  0     town      mulga
  40    creek     sandy-creek
  55    property  dingo-downs
  110   place     four-ways

road tank
  0     place     tank-turnoff
  12    property  emu-plains
  20    creek     gidgee-creek
  26    property  glenroy

road boundary
  0     place     four-ways
  15    property  ironbark
  35    property  kurrajong
