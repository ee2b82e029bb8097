With           L/min  change    °C  change
  basin, hose    5.6    -28%  40.6    +2.6

Tap       on           L/min
  shower  shower-cold   2.17
  shower  shower-hot    3.43
  basin   cold-riser    2.57
  basin   hot-riser     2.63
  hose    garden       19.56

Pipe           fed by       L/min  bar lost
  service      supply       30.36      0.82
  cellar       service      10.80      0.18
  cold-trunk   cellar        4.74      0.10
  cold-riser   cold-trunk    4.74      0.40
  shower-cold  cold-riser    2.17      0.03
  garden       service      19.56      0.47
  heater-feed  cellar        6.06      0.00
  hot-trunk    heater-feed   6.06      0.07
  hot-riser    hot-trunk     6.06      0.37
  shower-hot   hot-riser     3.43      0.06
