# lattice
Writes the cutting files that rough out a pierced wooden screen, in place of the older C writer in legacy/. It finds which outlines enclose others, cuts from the inside out, and leaves uncut bridges on straight stretches, away from marked carving. The old C decoder reads each file back before any is saved.

    stet build                                 # needs a C compiler; keep main.foreign beside main
    tmp/main examples/window.txt               # lists the cuts and their bridges
    tmp/main examples/window.txt --out cuts    # also writes cuts/window.cut and cuts/tile.cut

The folder has to be new or empty. The exit code is 1 if the design has a mistake or can't be cut, 2 for a wrong command or an unreadable design, 3 if the files can't be saved, and 4 if a file fails its check, which would be a bug.

## A design
    # Each panel becomes a file. Its four settings may be left out, and these are the defaults.
    panel tile
      bridges 2         # for each outline
      bridge-width 3    # the wood that's left
      cutter 3          # its diameter
      clearance 5       # between a bridge and carving
      outline frame 0,0 90,0 90,90 0,90
      outline hole 30,30 60,30
        60,60 30,60     # points may go on over more lines
      carving vine 0,0 90,0 90,12 0,12

Lengths are in millimetres with up to two decimals, from 0 to 167772.15. An outline is the path of the cutter's centre, and closes by itself. Draw a curve as many short edges. A carving marks an area that bridges have to avoid, and isn't cut.

For each bridge the cutter is raised over `bridge-width + cutter`, since it takes half of its width from each end. That stretch lies on one edge, more than `cutter` from corners and other cuts, and more than `clearance` from carving. With the defaults, that needs an edge of just over 12 mm.

## What's proved
- The order of cuts has every outline once, and none after an outline that surrounds it. This takes the test of whether one outline is inside another as given: that test is only tested.
- The short moves that are worked out for an outline add up to zero, and each fits in its two bytes. Turning them into bytes is checked on every run, as below.
- If the search for bridges finds no room on any piece, in any panel, nothing is written. The search itself is only tested.

## What's checked on every run
The paths that the old decoder reads from each file have to return exactly to their starts, follow the outlines in the proved order to within 0.02 mm, and have the required bridges, each long enough and clear of corners, other cuts and carving. It's proved that every panel's file goes through this check. The check itself is tested on wrong paths.

## What's only tested
The C module; reading designs; refusing cuts that run into each other; finding room for bridges and spreading them out; that without bridges the bytes are the old writer's; and that a kill, a power cut or a second run leaves all of a design's files or none. Nothing has been tried on a real machine.
