# An arched window with star openings, and a tile. Lengths are in millimetres.
panel window
  bridges 3
  outline frame 10,10 250,10 250,270 246,295 232,318 205,338
    165,354 130,380 95,354 55,338 28,318 14,295
    10,270
  outline lower-left-star 121,95 107.53,108.47 107.53,127.53 88.47,127.53 75,141 61.53,127.53
    42.47,127.53 42.47,108.47 29,95 42.47,81.53 42.47,62.47 61.53,62.47
    75,49 88.47,62.47 107.53,62.47 107.53,81.53
  outline lower-right-star 231,95 217.53,108.47 217.53,127.53 198.47,127.53 185,141 171.53,127.53
    152.47,127.53 152.47,108.47 139,95 152.47,81.53 152.47,62.47 171.53,62.47
    185,49 198.47,62.47 217.53,62.47 217.53,81.53
  outline upper-left-star 121,205 107.53,218.47 107.53,237.53 88.47,237.53 75,251 61.53,237.53
    42.47,237.53 42.47,218.47 29,205 42.47,191.53 42.47,172.47 61.53,172.47
    75,159 88.47,172.47 107.53,172.47 107.53,191.53
  outline upper-right-star 231,205 217.53,218.47 217.53,237.53 198.47,237.53 185,251 171.53,237.53
    152.47,237.53 152.47,218.47 139,205 152.47,191.53 152.47,172.47 171.53,172.47
    185,159 198.47,172.47 217.53,172.47 217.53,191.53
  outline diamond 130,124 156,150 130,176 104,150

  # A round opening has no room for a bridge, so its waste is ground away.
  piercing round 142,36 141.59,39.11 140.39,42 138.49,44.49 136,46.39 133.11,47.59
    130,48 126.89,47.59 124,46.39 121.51,44.49 119.61,42 118.41,39.11
    118,36 118.41,32.89 119.61,30 121.51,27.51 124,25.61 126.89,24.41
    130,24 133.11,24.41 136,25.61 138.49,27.51 140.39,30 141.59,32.89

  # The medallion is kept, and has an opening of its own.
  outline medallion 130,248 180,292 130,336 80,292
  outline eye 116,280 144,280 130,308

  carving sill-vine 5,5 255,5 255,55 5,55
  carving lotus 150,255 200,255 200,300 165,285

panel tile
  outline edge 10,10 90,10 90,90 10,90
  outline diamond 50,25 75,50 50,75 25,50
