# Reviews

## 2027-01-09, at 7684e17

There are three small bugs, all on the laying plan. I found no wrong count or order, no lost work
and no panic. Settings that aren't given are as on a first visit.

### What I tried

- The proved rules, read back from the built page in Chromium, on 120 jobs with mixed pavers, walls,
  saw cuts and packs: the counts, each piece's number, the saw's gap, the packs, and 117 offers.
- The search's figures against whole plans, for 600 drawn patios, and slanting waists on 6,000.
- Odd entries, dragging or printing with an entry half typed, Undo and Redo, two tabs, full storage,
  a spoilt saved job, and a 12 m patio in 150 by 50 pavers, whose search took 4 s.
- Printing to A4 PDFs, with their real page breaks. I didn't try touch, or another browser.

### Bugs, worst first

1. **With narrow pavers, the maps' numbers print over each other.**
   - Input: Peanut, Wide 50, then Laying plan. Look at the lower hollow on the map's part 2 of 3.
   - Right: each of B126 to B136 can be read on its own piece, since that's how a layer finds it.
   - Seen: they run together, and most lose their B. They then read as 132, 131, 130 and so on,
     which are also numbers of pieces in the pattern. Over 60 pairs of numbers overlap on that job.
     The Circle in 240 by 60 pavers has 11 such pairs.
2. **Pavers with the same straight cut along a wall get separate pictures.**
   - Input: turn on "Against a house wall", then Laying plan.
   - Right: 47 + 41 is in the picture that begins "12 + 6", which makes it "× 13". It has the same
     straight cuts and the same lengths: 133, 33, 27 and 27. The ticket says "A spot on a straight
     edge isn't a corner", and the sheet says that pavers cut alike to within a millimetre have one
     picture.
   - Seen: "× 12", and 47 + 41 has a picture of its own that looks just the same. Its drawn edge
     passes through (63, 3), which is 0.7 mm off the line. README.md's "exactly on a straight edge"
     allows that, but the cut is along a straight wall.
   - Likewise on the Circle with no border and the wall at 1500: 45 + 65 and 68 + 47 are parted from
     "× 3: 50 + 42, …", and 58 + 55 from "× 8: 43 + 46, …".
3. **"Lay the border clockwise from P1" can name the peg where the border ends.**
   - Input: Circle, against a wall. Press Down 8 times on the wall's knob, so that Depth is 1.60.
   - Right: the step names a peg from which the border runs clockwise. Here that's P2, at the right
     end of the wall.
   - Seen: P1 is at the wall's left end, so clockwise from it is 3 m of house wall with no border.

### For the owner to decide

These are deliberate, or README.md allows them, but each could hurt a user.

- **A piece that's cut to its marks can be too big for its place.** Straight cuts may be 6 mm out,
  and joints are 3 mm. The first kidney's piece 33 has no dot, and comes out 4.4 mm too full against
  the border. With stretchers, piece 26 is 4.9 mm too full. Should a hollow get dots sooner?
- **The last customer's name prints on the next one's plan.** Enter a name, go back to Design, pick
  Peanut and print. The old name is on the sheet, and the Design screen never shows it.
- **Some sizes within the limits can't be typed straight in.** On the Circle, 10 by 10 and 1 by 1
  are refused, since the first figure takes effect alone. For Width 10 the page says "That bend is
  too tight to pave". Width 6, Depth 10 and then Width 10 works, but nothing says so.
- **A better shift can be missed.** The first kidney's offer leaves 6 slivers, and the shift
  (201, 24) leaves 4. A 3 mm grid also beat the offer on the Circle and the Peanut.
- **A long thin tail isn't a sliver.** On the Circle with no border, piece 50 is 188 mm long, and
  tapers from 35 mm to nothing. It isn't red or counted. An earlier ticket chose this.
- **A sliver can share a picture with a piece that isn't one.** On the Circle, with brick, no border
  and the wall at 1460, pieces 40 and 42 are cut to one picture, and only 40 is counted as a sliver.
