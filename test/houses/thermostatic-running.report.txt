With                  L/min  change    °C  change
  toilet, dishwasher    4.7    -42%  38.0     0.0

Tap           on          L/min
  shower      cold-riser   2.08
  shower      hot-riser    2.65
  toilet      cold-riser   6.35
  dishwasher  hot-riser    4.51

Pipe          fed by   L/min  bar lost
  service     supply   15.59      0.92
  cold-riser  service   8.43      0.81
  hot-riser   service   7.16      0.28
