# lattice
lattice writes the files that a cutting machine follows to rough out a pierced wooden screen, before carvers finish it by hand. You give it a design, which is a text file of shapes, and it makes one file for each panel.

It cuts from the inside out, and leaves small uncut *bridges* so that no piece comes loose. They go on straight stretches, away from marked carving. Small and round openings are ground away instead. If any part of a design can't be cut safely, it says why and writes nothing.

It replaces the older C writer in legacy/, whose decoder still reads each file back before any is saved. The order of the cuts and the space between shapes are [proved](#whats-proved), and each path and bridge is [checked on every run](#whats-checked-on-every-run). That no piece comes loose is [only tested](#whats-only-tested). Nothing has been tried on a real machine, so try a file on scrap wood first.

## A first design
Save this as tile.txt. It's a 90 mm tile with a square hole, a small opening to be ground away, and a band of carving along its bottom edge. Each point is x,y in millimetres.

    panel tile
      outline frame 10,10 100,10 100,100 10,100
      outline hole 40,40 70,40 70,70 40,70
      piercing eye 85,75 93,85 85,95 77,85
      carving vine 10,10 100,10 100,22 10,22

Build the program, which needs Stet and a C compiler, and run it on the design:

    stet build
    tmp/main tile.txt --out cuts

It writes cuts/tile.cut for the machine, and prints this listing:

    tile.cut
      1. hole, raised from 47.5,40 to 53.5,40; 62.5,70 to 56.5,70
      2. eye, cleared
      3. frame, raised from 100,28.51 to 100,34.51; 10,81.49 to 10,75.49

The shapes are numbered in the order that they're cut, and the cutter is raised over each bridge. Without `--out`, it only prints the listing. There's a larger design in examples/window.txt. If you move the program, keep main.foreign beside it.

## Saving the files
The folder has to be new or empty, and its parent has to exist. An empty one is replaced, so it can't be `.` or a link. For a memory card, name a new folder on it. The exit code is 1 if the design has a mistake or can't be cut, 2 for a wrong command or an unreadable design, 3 if the files can't be saved, and 4 if a file fails its check, which would be a bug.

If saving fails, the message names the folder, the reason and any file that was at fault, and nothing is left behind. The one exception is a disk that fails just as the finished folder is put in place. The message then says that it "may or may not have been done", and the exit code is 3. If the folder is there, it stays, and it's whole.

## Writing a design
Each `panel` becomes a file, and has the settings and shapes below it. Its seven settings may be left out, and these are the defaults:

    panel tile
      bridges 2         # for each outline
      bridge-width 3    # the wood that's left
      cutter 3          # its diameter
      clearance 5       # between a bridge's side and carving
      least-wood 1      # the thinnest wood that a piece may hang by, apart from its bridges
      allowance 0.5     # the wood that's left inside a piercing's edge, which may be 0
      order drawn       # or nearest, for less travel between shapes
      outline hole 40,40 70,40
        70,70 40,70     # points may go on over more lines

Lengths are in millimetres, in whole hundredths from 0 to 167772.15. An outline is the path of the cutter's centre, and closes by itself. Draw a curve as many short edges. A carving marks an area that bridges have to avoid, and isn't cut.

Use an **outline** for a piece that's kept, such as a frame or a medallion, and for a large opening with straight sides, where cutting round the waste is quicker than grinding it. Use a **piercing** for an opening that's too small or too round for bridges. It's written as an outline is, but is drawn as the opening's *finished edge*, and all that's inside is turned to dust.

A design doesn't say where the board ends, so there's taken to be wood all round every outline. Draw yours well in from the board's sides, as above, since a bridge on the very edge holds on to nothing.

A word that begins with # starts a comment, which runs to the end of its line. That's so even in `outline hole #1`, where any points after it on that line are ignored. Write `hole#1` or `hole-1` for such a name.

### Shapes that touch or cross
An outline or a piercing may not touch itself, except in a *fine tip*, such as a finely drawn heart gets when its points are rounded. A tip is fine if its two sides meet or cross within 5 mm of its end, and keep within 0.02 mm of each other from there to that end. It may point in or out. The shape is judged and cut as if the tip had been drawn to end about where its sides last meet, going back from that end.

A panel is refused if two of a carving's edges cross, at a point that's the end of neither, as they do when two corners are swapped. A carving may touch or run along itself, like a border drawn out and back. It may also cross in a fine tip, and it's never shortened. A carving that passes through itself exactly at one of its corners is accepted, though it leaves as much unmarked as two swapped corners do.

### Thin wood and bridges
The *safe distance* is `cutter` + `least-wood` + 0.04 mm. The 0.04 mm is there because the cutter's moves are rounded, so each cut may stray by 0.02 mm. Outlines have to be more than the safe distance apart, and so do the two sides of a neck or of a bay's mouth. A tip or an arm may be thinner, if it's so all the way to its end.

For each bridge the cutter is raised over `bridge-width + cutter`, since it takes half of its width from each end. That stretch lies on one edge, more than the safe distance from corners and other cuts, which with the defaults needs an edge of about 14.1 mm. A bridge is as wide as the cutter, so the stretch is also more than `clearance` and half of `cutter` from carving, which is 6.5 mm with the defaults.

Bridges in a bunch act as a hinge. So where a panel asks for two or more, an outline's closest two are as far apart along it as there's room for, to within 0.1 mm. The panel is refused if, however they were placed, an outline's bridges would all fit within a tenth of its length.

### The order of cuts
Whatever is inside an outline is always cut before it. With `order drawn`, the most deeply nested shapes go first, and those at one depth go in the design's order.

With `order nearest`, the cutter goes each time to the nearest outline or piercing that has nothing uncut inside it. That saves a lot of travel where shapes are drawn in no useful order, though it isn't always the shortest way round. Distance is in a straight line, from the first corner of the shape just cut to the first corner of the other, and each panel starts from 0,0. A piercing is measured by its first corner too, wherever its path starts. Of two shapes that are exactly as near, the earlier in the design goes first.

The listing numbers the shapes in the order that the file cuts them. The setting changes no path or bridge, and has no effect on which panels are refused.

### Piercings
The cutter keeps `allowance` inside the edge, for the carvers to finish. It takes all the wood that it can cover with that and 0.1 mm to spare, and leaves narrower tips and necks. No waste comes free but crumbs that would fit within the cutter's circle. The lowered path is no longer than twice the area divided by `cutter`, plus three times the perimeter. Carving doesn't affect a piercing, and a piercing doesn't move any bridge.

Wood is judged as it will be once it's carved to the drawn edge. Two piercings have to be more than `least-wood` + 0.04 mm apart, and a bud's stalk has to be thicker than that. A piercing and an outline need half of `cutter` more. A tip that's thin all the way to its end is fine, and so is any neck of waste.

A piercing is refused as *too narrow* if the cutter and the allowance fit nowhere in it, and as *too large* if it's over 200 times `cutter` wide or high. An outline or a piercing that's *inside* one is refused too.

## Known limits
- A bunch is measured along the outline, so bridges can be side by side across a slot, or all on one edge.
- A bridge can land on a thin strip beside a piercing.
- An arm that's thin all the way can hang by 0.1 mm of wood.
- A design that's cut short may be cut as another shape, since a square that has lost its last point is a triangle.
- An empty folder that's replaced loses its group.
- If the listing can't be printed, the files are still saved, and the exit code is 101.
- Very fine drawings are slow. 1,247 piercings of 1,000 points take about 40 seconds, and 2,000 points in a row within 0.01 mm take about 20. Thousands of nested outlines can need gigabytes of memory.

## What's proved
All of the proofs are about the design as it was read. Reading it, which includes finding each shape's corners and shortening its fine tips, is only tested.
- With either `order`, each outline and piercing has just one turn. A shape whose corners are all inside an outline is cut before that outline.
- With `order nearest`, the cutter goes to the nearest uncut shape, or to the earlier in the design of two that are as near. It only passes over a shape that has an uncut shape's first corner inside it or on its edge.
- A panel only gets a file if its outlines are all more than the safe distance apart. Their paths in the file then leave more than `least-wood` between every two.
- A panel only gets a file if every two piercings are more than `least-wood` + 0.04 mm apart, and each is half of `cutter` more than that from every outline. The proof rounds that half down to 0.01 mm.
- A panel gets no file if a shape has all of its corners inside a piercing.
- The short moves that are worked out for an outline or a piercing add up to zero, and each fits in its two bytes. Turning them into bytes is checked on every run, as below.
- Each outline gets just the required number of bridges. If the search for them fails on any piece, in any panel, nothing is written. It isn't proved to succeed whenever there's room.
- A panel gets no file if any two edges of a carving are found to cross outside its fine tips, and the search misses no two. Whether two edges cross, and where the fine tips are, is only tested.
- A panel gets no file if the search for necks and stalks reports one. Finding them is only tested.

The proofs have their own definitions of *inside* and *near*, in src/inside.stet and src/distance.stet. The code is proved to agree with them.

## What's checked on every run
The old decoder reads each file back. It's proved that every panel's file goes through this check before it's passed on to be saved, and that the paths of a file which passes keep these rules (src/rules.stet):
- There's one path for each outline and piercing, and none starts inside an outline that was cut before it.
- Each path returns exactly to its start.
- Wherever the cutter is lowered on a piercing's path, its centre is inside the piercing, and more than half of `cutter` plus `allowance` from the edge. So it reaches no wood that's within `allowance` of the edge.
- An outline's path keeps within 0.02 mm of it. It goes along every edge in turn, just once, and never turns back over a bridge.
- Each outline has just the required number of bridges. For each, the cutter is raised over at least `bridge-width + cutter` of one edge, more than the safe distance from all other edges of outlines.
- Each bridge is outside all carving, and its sides are more than `clearance` from it.

The check doesn't look at how far apart an outline's bridges are, or at how much of a piercing is cleared. Its proofs take the C decoder's answer on trust, and don't say that a right file passes, which is tested.

## What's only tested
- **No piece comes loose, or hangs by less than `least-wood`.** The bridges are checked as above, but they only hold a piece that the cutter doesn't part at a neck. Tests cut a model of the wood along the decoded paths of random panels, and see that it's still in one piece, even with the widest cutter that a panel is accepted for, and even once all wood that's thinner than `least-wood` is taken away. The search for necks is compared with the same model. Whether `least-wood` is strong enough is for you to judge.
- **Clearing takes all the wood that it has room for, frees no waste and keeps to its length.** Tests cut a model of the waste along the decoded paths of random piercings, and look for loose pieces at every moment.
- **Bridges are as far apart as there's room for, and are only refused as a bunch if they have to be.** Tests compare them with a model that tries every hundredth of random outlines.
- Only fine tips are left out of a shape. Tests draw random hearts, ogees, crescents and hairlines.
- `order` changes no path, bridge or refusal, and the listing matches the file.
- Designs are read as they're written, and room is found for bridges. A shape that touches itself is refused, and so is a piercing that's too narrow or too large.
- The C module reads back what it writes. Without bridges, this program's bytes are the same as the old writer's.
- Each panel's checked bytes are saved under its name, nothing is overwritten, and a failed save says what went wrong. A kill, a power cut or a second run leaves all of a design's files or none.

`stet prove --thorough` runs the proofs, and `stet test --thorough --scripts` runs the tests.
