# Reviews

## 2027-01-09, at b519234
One bug was found. It refuses a design that can be cut, and no wrong file was seen.

### Bug: a piece is refused as "too close together" when its bridges have room to be far enough apart
    panel a
    outline arch 10,10 42,10 42,22 42.5,34 41,46 37,57 26,65 15,57 11,46 9.5,34 10,22

**The right answer** is a file. Only the 32 mm base is long enough for a bridge. Raised stretches from 14.1,10 to 20.1,10 and from 31.9,10 to 37.9,10 are more than the safe distance from its corners, and span 23.8 mm, where a tenth of the outline is 15.5 mm. NOTES.md says that the closest two bridges are "as far apart along the outline as their possible places allow". README.md's warning that a bunch is judged as it's spread doesn't excuse this, since the spreading breaks that rule.

**The program** prints `a: the bridges of arch would be too close together`, and exits with 1. With `42.2,10` as the second point, it puts the bridges at the ends of the base and accepts it.

It also happens on a long stretch. This frame is refused in the same way, with 2 bridges or 3:

    panel a
    outline f 10,10 210,10 210,110 10,110
    carving v 0,0 0,120 220,120 220,0 152,0 152,30 72,30 72,0

Adding `carving more 92,0 132,0 132,30 92,30` only takes room away, and yet the frame is then accepted, raised from 79,10 to 85,10 and from 139,10 to 145,10. Those places were free before.

Where a piece is accepted, its bridges can still be needlessly close. `outline arch 10,10 42,10 42,22 41,34 37,44 32,51 26,56 20,51 15,44 11,34 10,22` gets raised stretches 3 mm apart, with room for 11.8 mm.

### For the owner to decide
These keep to README.md and NOTES.md, but could hurt. Each was seen, with the default settings.
1. **Two bridges can be side by side on the board,** since a bunch is measured along the outline. This 200 mm piece is accepted with both of its bridges 6 mm apart, across the mouth of its slot:

       outline f 10,10 210,10 210,210 113,210 113,60 107,60 107,210 10,210
       carving l 0,0 95,0 95,220 0,220
       carving r 125,0 220,0 220,220 125,220
       carving b 90,0 130,0 130,190 90,190

2. **A long arm can hang by far less than `least-wood`,** if none of it is thicker than that. This is accepted, with a blade 200 mm long and 1 mm thick on a neck of 0.1 mm: `outline f 10,10 50,10 50,28.45 60,28.45 60,28 260,28 260,32 60,32 60,31.55 50,31.55 50,50 10,50`.
3. **A finely drawn cusp is refused as "touches itself",** once its two sides round to the same hundredths. Of 40 heart-shaped piercings, 24 to 120 mm wide, none was refused with 64 points, 24 were with 128, and all were with 360. Ogee arches and crescents go the same way with a few hundred points. README.md only says to draw a curve as many short edges.
4. **A design that's lost some text can be cut as another,** with exit code 0. A file that's cut short after `outline f 10,10 100,10 100,100` gives a triangle. So does `outline hole #1 40,40` with a square's other three points on the next line, which is the rule for # that was settled. Commenting out a `panel` line gives its shapes to the panel above.
5. **A bridge can be on the board's edge,** where it holds nothing. `outline f 0,0 100,0 100,100 0,100` gets one of its two along y = 0. That was settled too, and README.md warns of it.
6. **Some large designs take more than a few seconds.** 40,000 round piercings of 64 points take 10 s, and 1,247 of 1,000 points, each 6 mm wide, take 39 s. 3,000 outlines, each inside the last, take 13 s and 4.9 GB. None took minutes.

### What else was tried
Files were read with a separate decoder, and judged by separate models. No run panicked or failed its check.
- **Piercings:** 51,000 random ones, with cutters of 0.5 to 12 mm, at both ends of the range of positions. None left wood that the cutter had room for, went over its length or was wrongly "too narrow". The largest crumb was about 0.82 of the cutter.
- **Necks and stalks:** 34,000 random outlines, some with carving, and 12,000 piercings. No piece came loose. Three had a bud on wood thinner than `least-wood`, but each bud was less than 0.04 mm thicker than that, which the rules allow.
- **Order:** 11,000 nested and shuffled panels with many ties. Both orders matched the model, with the same paths and refusals.
- **Reading:** odd numbers, huge settings, odd spaces and line ends, text that isn't UTF-8, a design given twice or piped in, and one shape drawn 1,247 times.
- **Saving:** 20,000 panels with four runs at once, or killed part way; links; odd and long names. The folder always had all of the files or none.

## 2027-01-09, a second review, at c4f89d9
This looked where the review above didn't. One small bug was found, in a message, and no wrong file was seen. The code hasn't changed, so the bug above is still open.

### Bug: when a file can't be written, the message calls it the new folder
A limit on a file's size stands in for a full memory card, which wasn't tried.

    { echo panel a; for i in $(seq 0 39); do
      echo "piercing p$i $((i*610+10)),10 $((i*610+600)),10 $((i*610+600)),600 $((i*610+10)),600"
    done; } > forty
    (ulimit -f 10000; tmp/main forty --out cuts)

**The right answer** names the folder `cuts`, or says that the file a.cut couldn't be written. Nobody asked for a folder called a.cut.

**The program** prints `lattice: couldn't make the new folder a.cut: it's too large`. It rightly exits with 3, and leaves nothing behind.

### For the owner to decide
No written rule forbids these, but they could hurt. Each was seen, with the default settings unless others are given.
1. **A carving that crosses itself is accepted,** though an outline or a piercing that does is refused. So two swapped corners leave half of a rectangle unmarked, with exit code 0. This frame gets a bridge from 47.5,10 to 53.5,10, inside the rectangle that was meant:

       outline f 10,10 100,10 100,100 10,100
       carving v 0,0 110,70 110,0 0,70

2. **A bridge can land on a long thin strip, when there's solid wood elsewhere,** since piercings don't move bridges. Each of this 500 mm piece's two bridges is at the middle of a strip that's 495 mm long, and 1.05 mm thick once it's carved. Its other two sides are solid, and get none.

       outline f 10,10 510,10 510,510 10,510
       piercing a 12.55,12.55 507.45,12.55 507.45,30 12.55,30
       piercing b 12.55,490 507.45,490 507.45,507.45 12.55,507.45

3. **All of a piece's bridges can be in one line, like a door's hinges,** if they span over a tenth of its outline. This 600 by 900 mm screen gets all four along its bottom edge:

       bridges 4
       outline f 10,10 610,10 610,910 10,910
       carving v 0,20 620,20 620,920 0,920

4. **Thickening a thin arm can get it refused, and thinning it can get it accepted.** `outline f 10,10 50,10 50,20 73.5,20 73.5,45 70,45 70,23.5 50,23.5 50,50 10,50` has a bent arm that's drawn 3.5 mm wide, and is refused for "too little wood". Drawn 3.1 mm wide, which leaves 0.1 mm of wood, it's accepted. A curved arm with 64 edges a side was refused at each of 60 angles when drawn 3 mm wide, and at none when drawn 2.9 or 3.5 mm wide.
5. **A slip in units can take a minute to report.** 1,247 round piercings of 64 points, each 14 mm wide, take 0.2 s. With `cutter 300`, it takes 68 s to say that they're too narrow. With 360 points, and drawn in inches, they take 28 s to refuse.
6. **An empty shared folder stops being shared,** since it's replaced. One with mode 2775 and the group `users` came back with mode 755 and the caller's group. A private one stayed private.
7. **If the listing can't be printed, the files are saved but the exit code is 101,** which README.md doesn't give. That's so with `--out cuts > /dev/full`, and a second try is then refused, as the folder has files.

### What else was tried
- **The same shape drawn six ways:** 120,000 random outlines and piercings, some with carving, were also moved, reversed, mirrored, turned and started from another corner. Cutters were 0.01 to 1,000 mm, and the other lengths went down to 0.01 mm. No run panicked or failed its check, and no verdict on a neck changed. About 470 answers on room or narrowness did, and one on a bunch with a cutter of 0.01 mm. NOTES.md lets a fit that's within a few hundredths go either way, so room was then judged by a model.
- **Room for bridges:** on 20,000 outlines, "room for N bridges" agreed with a separate model, to within 0.03 mm. Asking for just that many gave a file, apart from 40 bunches. In all 14,112 files the path closed, and the raised stretches were those in the listing.
- **Loose waste:** 313 searches each moved a piercing's spikes about to make its largest crumb grow, with cutters of 0.3 to 6 mm. The largest was 0.66 of the cutter, which is less than the review above found at random.
- **Curves wrongly refused as necks:** none was, among 1,700 tapering tips and round-ended slots with up to 3,000 points.
- **Speed:** 40,000 shapes inside an arch or a carved border of 30,000 points, 1,000 long diagonal slots, 150 finely drawn rings and 100 of the largest piercings each took under 7 s.
- **The command:** odd spellings of `--out`, umasks, closed input and output, names in Devanagari, and the program run through a link or without main.foreign. `3.000` is read as 3, though NOTES.md says that three decimal places are refused, which does no harm. With `ulimit -f` at 300 or less, the call to the C decoder panics before anything is written.
