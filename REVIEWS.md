# Reviews

## 2027-01-09, at 7684e17

There are three small bugs, all on the laying plan. I found no wrong count or order, no lost work
and no panic. Settings that aren't given are as on a first visit.

### What I tried

- The proved rules, read back from the built page in Chromium, on 120 jobs with mixed pavers, walls,
  saw cuts and packs: the counts, each piece's number, the saw's gap, the packs, and 117 offers.
- The search's figures against whole plans, for 600 drawn patios, and slanting waists on 6,000.
- Odd entries, dragging or printing with an entry half typed, Undo and Redo, two tabs, full storage,
  a spoilt saved job, and a 12 m patio in 150 by 50 pavers, whose search took 4 s.
- Printing to A4 PDFs, with their real page breaks. I didn't try touch, or another browser.

### Bugs, worst first

1. **With narrow pavers, the maps' numbers print over each other.**
   - Input: Peanut, Wide 50, then Laying plan. Look at the lower hollow on the map's part 2 of 3.
   - Right: each of B126 to B136 can be read on its own piece, since that's how a layer finds it.
   - Seen: they run together, and most lose their B. They then read as 132, 131, 130 and so on,
     which are also numbers of pieces in the pattern. Over 60 pairs of numbers overlap on that job.
     The Circle in 240 by 60 pavers has 11 such pairs.
2. **Pavers with the same straight cut along a wall get separate pictures.**
   - Input: turn on "Against a house wall", then Laying plan.
   - Right: 47 + 41 is in the picture that begins "12 + 6", which makes it "× 13". It has the same
     straight cuts and the same lengths: 133, 33, 27 and 27. The ticket says "A spot on a straight
     edge isn't a corner", and the sheet says that pavers cut alike to within a millimetre have one
     picture.
   - Seen: "× 12", and 47 + 41 has a picture of its own that looks just the same. Its drawn edge
     passes through (63, 3), which is 0.7 mm off the line. README.md's "exactly on a straight edge"
     allows that, but the cut is along a straight wall.
   - Likewise on the Circle with no border and the wall at 1500: 45 + 65 and 68 + 47 are parted from
     "× 3: 50 + 42, …", and 58 + 55 from "× 8: 43 + 46, …".
3. **"Lay the border clockwise from P1" can name the peg where the border ends.**
   - Input: Circle, against a wall. Press Down 8 times on the wall's knob, so that Depth is 1.60.
   - Right: the step names a peg from which the border runs clockwise. Here that's P2, at the right
     end of the wall.
   - Seen: P1 is at the wall's left end, so clockwise from it is 3 m of house wall with no border.

### For the owner to decide

These are deliberate, or README.md allows them, but each could hurt a user.

- **A piece that's cut to its marks can be too big for its place.** Straight cuts may be 6 mm out,
  and joints are 3 mm. The first kidney's piece 33 has no dot, and comes out 4.4 mm too full against
  the border. With stretchers, piece 26 is 4.9 mm too full. Should a hollow get dots sooner?
- **The last customer's name prints on the next one's plan.** Enter a name, go back to Design, pick
  Peanut and print. The old name is on the sheet, and the Design screen never shows it.
- **Some sizes within the limits can't be typed straight in.** On the Circle, 10 by 10 and 1 by 1
  are refused, since the first figure takes effect alone. For Width 10 the page says "That bend is
  too tight to pave". Width 6, Depth 10 and then Width 10 works, but nothing says so.
- **A better shift can be missed.** The first kidney's offer leaves 6 slivers, and the shift
  (201, 24) leaves 4. A 3 mm grid also beat the offer on the Circle and the Peanut.
- **A long thin tail isn't a sliver.** On the Circle with no border, piece 50 is 188 mm long, and
  tapers from 35 mm to nothing. It isn't red or counted. An earlier ticket chose this.
- **A sliver can share a picture with a piece that isn't one.** On the Circle, with brick, no border
  and the wall at 1460, pieces 40 and 42 are cut to one picture, and only 40 is counted as a sliver.

## 2027-01-09, at f8c9cf4

This second review looked where the first didn't. There are two bugs on a phone and two small ones
on the laying plan. I found no wrong count or order, and no panic. The code hasn't changed since the
first review, so its three bugs stand. Settings that aren't given are as on a first visit.

### What I tried

- Touch, as Chromium emulates it, on phone and tablet screens: taps, drags, two fingers, a pinch and
  a cancelled drag. Also dragging while zoomed, double clicks and dark mode. I had no real phone,
  and no other browser.
- The built page's drawing, measured by a separate script on 693 jobs: overlaps, bare ground, pegs,
  a number for each piece, and the edging, spikes, sub-base and sands.
- The proved rules for cutting back and for shared pictures, in the built page, on 60 jobs against a
  wall. No sliver was added, the counts added up, and each picture's corners were within 1 mm.
- 50,000 drawn patios through the plan, the cut-backs, the pictures and the pegs, for a panic.
- Printing on Letter, in landscape, and from a phone in dark mode.

### Bugs, worst first

1. **On a phone, one tap on a point can remove it, and change the order.**
   - Input: a first visit on a touch screen of 375 by 667. Tap the kidney's highest point, at the
     top right (Point 4), once.
   - Right: the point is chosen and the patio stays as it was, as with a mouse at that size.
   - Seen: "Remove point" appears under the finger, and the same tap presses it. The patio goes from
     11.8 m² and 578 pavers to 10.8 m² and 527, with no message, and that's saved. Undo brings the
     point back, but not after a reload.
   - Likewise at 360 by 640, 390 by 664, 393 by 700 and 390 by 750, but not at 390 by 800.
2. **On a phone, a point can't be dragged once another has been.**
   - Input: the same first visit at 375 by 667. Drag the leftmost point a little to the right, and
     then try to drag Point 4.
   - Right: Point 4 moves, as it does if it's dragged first.
   - Seen: "Remove point" stays on top of it, and the drag does nothing. If the leftmost point is
     tapped and then Point 4's place, the leftmost point is removed.
3. **In landscape, each map is cut in two by a page break.**
   - Input: print the first kidney on A4, in landscape.
   - Right: each map is whole and under its heading, as in portrait, so that its pieces can be found.
   - Seen: page 4 has only the heading of part 1. Its map is on pages 5 and 6, cut through the
     pieces, and the heading of part 2 comes under the stub. That map is on pages 7 and 8.
4. **With no whole paver in the pattern, the plan doesn't say where the pattern starts.**
   - Input: a 1 m circle in 300 by 200 pavers, then Laying plan.
   - Right: the steps give a place to start from, since the pieces fit only that position.
   - Seen: "Lay the border clockwise from P1" is followed by "Lay the whole pavers outward from
     there". That job has no whole paver. It's rare: 2 of the 50,000 patios had none to start from.

### For the owner to decide

- **On a phone, tapping a sliver can reshape the patio.** At 390 by 800, I tapped the middle of each
  of the first kidney's 24 red rings. 13 showed the sliver, 5 showed nothing, and 6 added a point,
  since a + was near. One of those left 11.7 m² and 22 slivers, with no message. Should a tap on a +
  add a point, or only a drag?
- **A hollow inside the house leaves scraps of border along the wall.** Pick Peanut, turn on the
  wall, and press Up 3 times on its knob. B8 to B15 are thin scraps in the middle of the wall, where
  the patio has no edge, and they join no other border. Two are slivers that no shift or cut-back
  can cure. Should the pattern run up to the wall there?
- **The laying plan never says which colour is the border's.** The order has "Buff pavers" and
  "Charcoal pavers", and the drawings show neither, so a layer has to work it out from the counts.
- **A large patio's maps have no key.** A 10 m circle has "part 1 of 8" to "part 8 of 8", with no
  pegs on them, and the drawing of the whole patio doesn't show where each part lies.
