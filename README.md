# Curved Patio Paver Cuts

This page helps a clerk at a trade counter to plan a curved patio with a customer. You pull the
patio's edge over a paving pattern, and it shows every piece to cut, the thin slivers to avoid, and
what to buy. Then it prints a plan to lay from.

It runs in the browser with no server. It's written in Stet, whose pages are experimental, and it
has only been tried in Chromium. To open it, run this with Node 22.15 or later, and go to
http://127.0.0.1:8080.

    stet run --watch

## From a shape to a printed plan

1. Pick a shape and drag its points, or type a size. Drag a **+** to add a point, or choose a point
   and press **Remove point**. The patio can run up against a house wall.
2. Choose brick or herringbone, a border course, and the sizes of the paver and its pack.
3. Slivers are ringed in red. Press **Shift the pattern** to take the best position that the page
   has found, or slide the pattern by the knob in the middle.
4. Under **Cut back**, choose to cure the slivers that are left by cutting back their neighbours.
5. Click a cut piece to see its paver, and any piece that shares it. The arrows under the garden
   step through them all.
6. Press **Print** for the laying plan. It has the order, pegs for setting out, the paver to lay
   first, numbered maps of the cut pieces, and a cutting list with pictures of the pavers to saw.

### An example

A first visit shows a kidney of 11.8 m², with 578 pavers, 222 cut pieces and 24 slivers. After a
moment, the page makes this offer:

> Slide the pattern 38 mm right and 37 mm up to go from 24 slivers to 6. That uses 2 pavers more.

Press **Shift the pattern**, and then choose **Slivers** under **Cut back**. There are now 580
pavers, 209 cut pieces and no slivers. The order begins with these lines, and **Print** puts it on
paper with the plan.

| Item | Needed | Buy |
|-|-|-|
| Buff pavers | 449 on the plan + 23 spares | 5 packs |
| Charcoal pavers | 131 on the plan + 7 spares | 2 packs |

## What's proved, and what's only tested

A proof covers every job, and a test covers the jobs that it tries. The files that are named here
are in site/src/rules.

**Every piece comes from a counted paver** (batch, plan, cutting, order).

- It's proved that each piece comes from exactly one paver, of the size that's ordered, and that
  each paver gives one piece or two. The pieces are just those that were laid, with any cut-backs
  made. "Pavers used" counts every paver, and the order's lines add up to it. The cutting list has
  each cut piece once, and keeps two that share together. Swapping Long and Wide changes neither the
  plan nor the order.
- It's checked on every call that no piece runs off its paver.
- It's only tested that the pieces fill the patio without overlapping, are laid at the size that
  they're marked, and have numbers of their own.

**A shared paver leaves room for the saw** (clearance, picture).

- It's proved that a straight strip as wide as the saw cut lies between two pieces that share, in
  the plan, on the cutting list and in every picture. A piece that's turned to fit stays on the
  paver, keeps its size and isn't flipped face down.
- That strip is checked on every call, for each pair that the search finds and for each picture. A
  pair without one gets two pavers, and a picture that can't be given one would be a panic.
- It's only tested that any pairs are found.

**A picture is true to its pavers** (likeness, picture).

- It's proved that each paver on a list is in exactly one picture, and that pavers share one only if
  every two are alike. A shared picture's corners are within 1 mm of each paver's, and a lone
  paver's picture has its exact outlines.
- Finding a piece's corners and joining them in order are only tested. So are the choice of picture
  for each paver, where its corners go, and how well a piece that's cut to it fits.

**Cutting back does no harm** (cut_back, plan).

- It's proved that it never adds a sliver, and that Off changes nothing. Each cut-back takes one bad
  piece, of a kind that you chose, and one other. It leaves no sliver, and no small piece if it
  cures one. No piece takes part in two, and all the rest stay as they were.
- It's only tested that the other piece is a neighbour, and that the new pieces pave the same
  ground, with no overlap or notch, and keep their paver's own sides. The same goes for choosing the
  best cure, and leaving no piece that could be cured.

**A suggested shift never adds slivers** (suggestion, plan, cutting).

- It's proved that a shift is offered only if it's better, and that taking it never leaves more
  slivers. It makes the very shift that was offered, or does nothing if the design has changed. Each
  piece that measures under the limit counts as one sliver, and the cutting list has just those as
  its slivers.
- Each offer is checked on every call, by laying the whole plan again.
- It's only tested that the search finds the best of the positions that it tries.

**Orders round up to whole packs** (order, packs).

- It's proved that each colour's packs cover its pavers and spares, and that one pack fewer
  wouldn't. Edging, spikes, sub-base and both sands come in the fewest packs that cover what's
  measured.
- Measuring the edge, the area, the sub-base's spread and the joints is only tested.

**Everything else is only tested.** That includes all that the page shows and prints, that every
number on a map can be read, that a tap changes nothing, and the check of an edge's limits. The
proofs take a piece's width, waist and area on trust. They don't rule out a panic or a hang, as
there would be if a map had no room for a number. Fingers and pens are tested as Chromium emulates
them, and not on a real phone.

## The rules

### Changing the patio

- An edge has 3 to 24 points. It can't bend tighter than a 400 mm radius, come within 750 mm of
  itself, or be over 12 m across, even behind a wall. A point that's pulled too far stops short, and
  the page says why.
- An entry that's out of range, or isn't a number, changes nothing, and the page says why. A saved
  job is held to the same limits when it's loaded.
- A paver's length is the larger of Long and Wide, though both fields stay as they were typed.
- The arrow keys move the point that has the focus, Delete removes it, and Escape abandons a drag.
  **Remove point** comes up under the garden while a point is chosen, and never covers or moves it.
- A finger or a pen that stays within 8 screen pixels of its start makes a tap. A tap in the garden
  never changes the job, and leaves nothing to undo, though it does hand in a half-typed entry.
- A tap on a point chooses it. One on a **+** goes to whatever is underneath, though a mouse's click
  there adds a point. One just inside the garden doesn't press Remove point, Undo or Redo beyond it.

### The saved job

- The browser keeps one job, which every tab shares, so the next customer's replaces it. Undo
  doesn't outlast a reload.
- A job that can't be read gives way to the kidney. A notice says so on both screens, but not on
  paper, until it's closed or the job is changed. Closing it saves nothing, so a reload says it
  again.

### Pieces and slivers

- Joints are 3 mm, and pieces are marked out to the millimetre. A gap too narrow for a 5 mm piece is
  left to the jointing sand, and isn't counted.
- A sliver is a piece that would pass through a gap of under 30 mm, or whose narrowest waist is
  under that. You can change the limit, and a piece that's just at it isn't one. A small piece is
  one in the pattern that's no sliver, but is under a quarter of a paver's area.
- Widths are measured square across the paver, and along it. A piece has a waist wherever it's at
  least 3 mm wider somewhere on each side, so a point or a tapering tail isn't one.
- A border piece never shares a paver with one from the pattern.
- A sliver is red, and a piece that shares a paver is blue. Any other cut border paver keeps its
  colour in the garden, where **Show cuts** puts a white slash on it. It's ochre on the laying plan
  and in pictures.

### The border

- Its pavers stay whole while their joints fan out to 12 mm or less, and are tapered otherwise.
- A paver's outer side stays straight across a hollow, so it overhangs the edging's line. That's
  1.3 mm for the kidney's soldiers and 5.5 mm for its stretchers, and always under 30 mm.
- A border piece stays within 30 mm of the patio that the wall leaves. Only one that spans a hollow
  behind the wall is measured from the whole curve.

### Shifting the pattern

- The page tries 180 positions. A better one has fewer slivers, then fewer small pieces if they're
  chosen, and then fewer cut-backs. Among equals, it takes the one with the least cutting.
- The best is offered just if it's better than the present position, and the offer names the first
  figure that falls.

### Cutting back

- It's Off on a first visit, and for a job that was saved without it. Every figure, bar and plan
  describes the patio after any cutting back.
- A cut-back takes a bad piece and one neighbour across a joint, both in the pattern. The
  neighbour's place is split across its paver's length, or either way if it's square. Half of that
  length, rounded down, joins the bad piece, then comes a joint, and the rest stays. That joint
  moves by up to 3 mm, but only to avoid a step.
- If nothing stays, or only a gap for sand, the new piece replaces both. A black bow tie marks the
  new joint, or else the one that has gone.
- The new piece and the rest are numbered one after the other. Each is marked out, along or across
  the rows, where it keeps the most of a paver's own sides. Where two rows of bricks are half a
  millimetre apart, it's rounded inward, so 98.5 mm becomes 98.
- Slivers are cured first, and then small pieces, each in reading order: the highest middle on the
  plan, and then the furthest left. The cure whose smallest piece is largest is taken, and a tie
  goes to the new piece that's first in reading order.
- A piece is left alone if no neighbour's half would fit on one paver with it, as is usual for a
  strip as long as its paver. A cure also mustn't make a notch, or leave the half or the rest in two
  parts. Any step that the moved joint can't take out is a notch, but a hollow in the edge isn't.

### The cutting list

- A cut is given by lengths along the paver's sides, and by dots where those aren't enough. Straight
  cuts from mark to mark leave a piece at most 2 mm too full and 6 mm short, so a hollow about 2 mm
  deep has a dot. That holds for every paver of a shared picture, and for a taper whose odd
  millimetre is split between its sides.
- Two pavers are alike if all their corners lie on their sides and pair off, each within 1 mm of its
  match in a straight line. They're compared as each is drawn alone, and never turned or mirrored.
- A cut is straight if all of it is within 1 mm of the line between its ends, and then only its ends
  are corners. So a curved cut keeps its own picture. A spot on a straight edge isn't a corner, and
  nor is the tip of a tail with no width.
- Each paver, in the list's order, joins the first picture whose pavers are all like it, or else
  starts another. The pattern's list and the border's stay separate, and a heading says so if it has
  fewer pictures than pavers: "92 pavers in 2 pictures". A picked piece still shows its own paver.
- A shared picture has each corner where most of its pavers have it. A tie keeps more stone, and
  then goes to the earlier paver. Its lengths and dots are those of what's drawn.
- If those corners would leave no room for the saw, one of its own pavers is drawn: the one with the
  most corners in those places, and then the most stone.
- Under it come the count and the numbers, in the list's order: "× 32: B24, B39, B67–B96". Three or
  more in a row make a range. A paver with two pieces is listed as "42 + 24", for the pieces marked
  1st and 2nd, and is never in a range. A lone paver has its numbers on its pieces, and no count.
- A piece is drawn red if it's a sliver on any of the pavers. If it isn't one on all of them, a line
  under the numbers says which are.

### The maps

- Every cut piece's number is whole on a map, and clear of every other. They're all one size, with
  room for lettering as wide as DejaVu Sans Bold.
- A number is level in the middle of its piece if there's room. Otherwise it slides or turns, and
  the smallest pieces choose first. A border number turns along its paver. One in the pattern turns
  by 45° at most, so that 68 can't be read as 89.
- A number that can't be on its piece stands near it, off other cut pieces where it can, with a line
  to a dot on the piece.

### Setting out and ordering

- Pegs are about 600 mm apart, or further on a large patio. Bends get more, so that a string from
  peg to peg is never over 35 mm from the edge.
- Each run of edging has a spike every 300 mm, and one at both ends if it stops at a wall.
- Jointing sand fills all that the pieces don't cover. The sub-base allows for a full spread at each
  corner by a wall, which is a little generous.
- Only pavers have spares. A border of the pattern's colour comes out of the same packs.
- The densities, the bed's depth, and the sizes of bags and edging are typical figures, which are
  set in order.stet and printed on the plan. Check them against your own stock.

## Known limits

- "Lay the border clockwise from P1" can name the peg where the border ends, against a wall.
- Landscape splits the maps, so print in portrait.
- With no whole paver, the plan gives no place to start the pattern.
- The customer's name stays until it's changed.
- Width and Depth take effect one at a time, so some sizes have to be reached in steps.
- A hollow just inside the house can leave scraps of border along the wall.
- The laying plan doesn't say which colour is the border's, or where each map lies in a large patio.
- A stock shape against a new wall can be only about 8 m deep, and a size can be refused for a bend
  that's inside the house.
- Pairs and cut-backs are chosen one at a time, so another order might save a paver or cure more.
  There may also be a better shift between those that are tried.
- A browser that's killed can lose the job's last minute.

## Working on it

    stet prove            # proves the claims
    stet test --scripts   # runs the tests, some of them in Chromium
    stet release          # writes the site to site/dist

The page is in site/src, and its rules are in site/src/rules. A file x.tests tests x.stet,
x_drawn.tests tries a rule on generated patios, and x_on_page.tests reads it back from the page.
Fingers are tested in touch.tests, and a pen in site/test/pen.mjs.

Of Stet's parts, it uses the look, zoomable, data_table, undo, tabs, toasts, tooltips, shortcuts and
icons. It leaves extra/gestures, since zoomable pans the garden, a drag needs only one pointer, and
its slack for a tap can't differ between a finger and a mouse. It leaves extra/panes, since the side
panels gain nothing from being resized, and have to stack on a phone. It has no dialog or menu,
since every change can be undone and every choice is in view.
