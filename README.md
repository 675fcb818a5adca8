# Curved Patio Paver Cuts

A page for a trade counter. Pull a patio's curved edge over a paving pattern, and see every cut
piece, the slivers to avoid, and what to buy. It runs in the browser with no server, and keeps the
job there between visits. It's written in Stet, whose pages are experimental, and it has only been
tried in Chromium.

    stet run --watch    # serves it at http://127.0.0.1:8080, and needs Node 22.15 or later
    stet prove          # proves the claims
    stet test           # runs the tests, some of them in Chromium
    stet release        # writes the site to site/dist

## Using it

1. Pick a shape and drag its points, or type a size. Drag a **+** to add a point. The arrow keys
   move the point that has the focus, Delete removes it, and Escape abandons a drag. **Remove
   point** comes up under the garden while a point is chosen, and never covers or moves the garden.
2. Choose brick or herringbone, a border course, the paver's size and the pack's. A patio can run
   up against a house wall.
3. Slivers are ringed in red. The page tries the pattern in 180 positions, and **Shift the
   pattern** takes the best. You can also slide it by the knob in the middle. **Cut back** cures
   the slivers that are left, and small pieces too if you choose, by cutting back their neighbours.
4. Click a cut piece to see the paver that it comes from, and the piece that shares it. The arrows
   under the garden step through them all.
5. **Print** gives the laying plan: the order, pegs for setting out, the paver to lay first,
   numbered maps of the cut pieces, and pictures of the pavers to be sawn.

## On a touch screen

- A touch that stays within 8 screen pixels of its start is a tap. A pen counts as a finger.
- A tap in the garden never changes the job, and leaves nothing to undo. On a point it chooses that
  point. On a **+** it goes to whatever is underneath, so a finger has to drag a **+** to add a
  point, though a mouse can click one.
- An entry that's half typed is still handed in when a tap takes the focus from its field.
- A tap just inside the garden's edge doesn't press Remove point, Undo or Redo beyond it.

## Cutting back

**Cut back** is Off on a first visit, and for jobs that were saved without it. A small piece is one
in the pattern that's no sliver, but is under a quarter of a paver's area.

- A cut-back takes a bad piece and one neighbour across a joint, both in the pattern. The
  neighbour's place is split across its paver's length, or either way if it's square. Half of that
  length, rounded down, joins the bad piece, then comes a joint, and the rest stays. That joint
  moves by up to 3 mm, but only to avoid a step.
- If nothing stays, or only a gap for sand, the new piece replaces both.
- The new piece and the rest are each marked out on a paver, along or across the rows, where they
  keep the greatest length of its own sides. They're numbered one after the other. Where two rows of
  bricks are half a millimetre apart, the new piece is rounded inward, so 98.5 mm becomes 98.
- Slivers are cured first, and then small pieces. Of the ways to cure a piece, the one whose
  smallest resulting piece has the most area is taken.
- **Reading order settles the order and any tie:** the piece whose middle is highest on the plan
  comes first, and then the one that's furthest left. In a tie, that's the new piece's middle.
- The figures, the order, the bars and the laying plan all describe the plan after cutting back.
- The best position has the fewest slivers, then the fewest small pieces if they're chosen, then the
  fewest cut-backs, and then the least cutting once they're made. It's offered just if it beats the
  present position on the first three, in that order, and the offer names the first that falls.

These can't be cured, and stay as they were:

- A piece of the border.
- A piece that wouldn't fit on one paver with any neighbour's half, or would make a notch with it.
  A strip as long as its paver is the usual case. A step that the moved joint can't take out is a
  notch, however small, but a hollow in the patio's own edge isn't.
- A piece whose every cure would leave a sliver. A small piece's cure mustn't leave a small piece
  either, though a sliver's may.
- A piece that has come out of a cut-back, or whose only useful neighbours have been taken by
  others. So a different order might sometimes cure more.
- A piece whose neighbour's half, or its rest, would be in two parts, as it can be at a hollow.

## Pavers that are cut alike

On the cutting list, pavers that are cut alike share one picture. Picking a piece still shows its
own paver.

- Two pavers are alike if their pieces' corners pair off, one to one, each within 1 mm of its
  match in a straight line. They're compared as each is drawn alone, and are never turned or
  mirrored to match.
- A cut is straight if all of it is within 1 mm of the line between its ends, and then only its ends
  are corners. A spot on a straight edge isn't a corner, and nor is the tip of a tail with no width.
- Every corner must lie on a side of the paver, so a curved cut keeps its own picture.
- Pavers share a picture only if every two of them are alike. Each one, in the list's order, joins
  the first picture that can take it, or else starts another. The pattern's list and the border's
  stay separate.
- The picture has each corner where most of its pavers have it. A tie keeps more stone, and if
  that's level too, the earlier paver decides. Its lengths and dots are those of what's drawn,
  and it has as many dots as any of its pavers needs to fit.
- **Room for the saw comes first.** If those corners would bring two pieces too close for the saw
  cut, the picture is of one of its own pavers: the one with the most corners in those places, and
  then the most stone.
- Under it come the count and the numbers, in the list's order: "× 32: B24, B39, B67–B96". Three or
  more in a row make a range. A paver with two pieces is listed as "42 + 24", for the pieces that
  the picture marks 1st and 2nd, and is never part of a range.
- A piece is drawn red if it's a sliver on any of the pavers. If it isn't one on all of them, a line
  under the numbers says which are slivers.
- A picture of just one paver has its numbers on its pieces, and no count.
- Where there are fewer pictures than pavers, the heading says so: "92 pavers in 2 pictures".

## The maps' numbers

Every cut piece's number is whole on a map, and clear of every other. They're all one size.

- A number is level, in the middle of its piece, if there's room. Otherwise it slides on its piece
  or is turned, and the smallest pieces choose first.
- A border number turns along its paver. One in the pattern turns by 45° at most, so that 68 can't
  be read as 89.
- If its middle can't be on its piece, it stands near it, with a line to a dot on the piece. It
  keeps off other cut pieces where it can.
- Room is left for lettering as wide as DejaVu Sans Bold, so some are turned that would just have
  fitted in a narrower one.

## The rules that it keeps

The rules are in site/src/rules. The gaps that they all share are under "Where the proofs stop".

### Every piece comes from a counted paver

- **Proved:** Each piece comes from exactly one paver, and each paver gives one piece or two
  (batch.stet). "Pavers used" counts them all, in the pattern and the border, and the order's lines
  add up to it (order.stet). The cutting list has every cut piece once, and two pieces that share a
  paver are listed together (cutting.stet).
- **Proved:** The pieces that are counted are just those that were laid, with any cut-backs made.
  Each is marked on the size of paver that's ordered. Swapping Long and Wide changes neither the
  plan nor the order (plan.stet).
- **Checked on every call:** A piece that ran off its paver would be a panic (piece.stet).
- **Only tested:** That the pieces fill the patio without overlapping, that each is laid at the size
  that it's marked, and that each cut piece has a number of its own.

### A shared paver leaves room for the saw

- **Proved:** A straight strip as wide as the saw cut lies between two pieces that share a paver, so
  they're nowhere closer than that. This holds in the plan, on the cutting list, and in a picture
  that stands for several pavers. A piece that's turned to fit stays on the paver, keeps its size
  and isn't flipped face down (clearance.stet, picture.stet).
- **Checked on every call:** Each pair that the search finds is checked for that strip, and gets two
  pavers if it has none. A shared picture is checked too, and falls back on one of its own pavers.
  It would be a panic if that had no strip either.
- **Only tested:** That any pairs are found.

### A shared picture is true to its pavers

- **Proved:** Each paver on a list belongs to exactly one picture, so the counts add up to the
  list's. Pavers share a picture only if every two are alike, with all their corners on the paver's
  sides. Each of the picture's corners is within 1 mm of its match on every one of them
  (likeness.stet, picture.stet).
- **Only tested:** Finding a piece's corners, which includes telling a straight cut from a curved
  one, and joining them in the right order. The proof covers just the corners that were found.
- **Only tested:** That pavers which are alike do share, that each joins the first picture that can
  take it, and that each corner goes where most have it. These are compared with a plain model.

### A piece that's cut to its picture goes in

- **Only tested:** That it's nowhere over 2 mm too full or 6 mm short, whether the picture is its
  own or a shared one. The tests cut the pieces of drawn patios from their pictures' figures.

### Every cut piece's number can be read

- **Only tested:** That each is on a map, whole, clear of the rest, and on its piece or joined to
  it. That's tried on drawn patios, and measured in Chromium for a screen, a phone and paper. A map
  with no room anywhere for a number would be a panic.

### Cutting back does no harm

- **Proved:** It never adds a sliver, and Off changes nothing. Each cut-back takes one bad piece, of
  a kind that you chose, and one other piece. It leaves one or two that aren't slivers, and if it
  cures a small piece, they aren't small either. No piece takes part in two cut-backs, and every
  other piece is left as it was (cut_back.stet, plan.stet).
- **Only tested:** That the other piece is a neighbour, and that the new pieces pave the same
  ground, with no overlap or notch, and keep their paver's own sides.
- **Only tested:** That the best cure is chosen, and that no piece is left that could be cured.

### A suggested shift never adds slivers

- **Proved:** Taking an offer never leaves more slivers, counted after any cutting back. It makes
  the very shift that was offered, or does nothing if the design has changed since (suggestion.stet).
- **Proved:** A shift is offered only if it's better than the present position. Better means fewer
  slivers, then fewer small pieces if you chose those, and then fewer cut-backs.
- **Proved:** Each piece that measures under the limit, all over or at a waist, is counted as one
  sliver, in the pattern or the border (plan.stet). The cutting list has just those as its slivers
  (cutting.stet).
- **Checked on every call:** The whole plan is laid again for each offer, so a mistake in the search
  can't add slivers.
- **Only tested:** That the search finds the best of its 180 positions. There may be a better one
  between them, even when nothing is offered.

### Orders round up to whole packs

- **Proved:** The packs of each colour cover the plan's pavers and the spares, and one pack fewer
  wouldn't (order.stet, packs.stet).
- **Proved:** Edging, spikes, sub-base and both sands come in the fewest packs that cover the
  measured lengths and areas. No spares are added to these.
- **Only tested:** Measuring the edge, the patio's area, the sub-base's spread and the joints.
  They're compared with figures worked out by hand, and with plain measures of drawn patios.

### Where the proofs stop

- **What the page shows and prints is only tested.** That includes the figures, the order's table,
  the bars, an offer's words and button, the maps, and each picture's lengths, dots, numbers and red
  slivers.
- **That a tap changes nothing is only tested,** with Chromium's emulated touch and no real phone.
- **Measuring a piece is only tested.** Its width, its waist and its area decide whether it's a
  sliver, small or whole, and the proofs take those measures on trust.
- **The proofs don't rule out a panic or a hang.** That's tested on generated patios of up to 24
  points.
- **Nothing in the next section is proved,** unless it's said above. An edge's limits and each
  setting's range are checked whenever one is entered or loaded. That the check of an edge is right
  is only tested.

## What it decides for you

- Joints are 3 mm, and pieces are marked out to the millimetre. A gap too narrow for a 5 mm piece
  is left to the jointing sand, and isn't counted as a piece or a sliver.
- A sliver is a piece that would pass through a gap of under 30 mm, or whose narrowest waist is
  under 30 mm. You can change that limit, and a piece that's just at it isn't a sliver.
- A piece's width is measured square across its paver, and likewise along it. It has a waist
  wherever it's at least 3 mm wider somewhere on each side. So a point or a tapering tail isn't a
  waist, however thin it gets, and doesn't make its piece a sliver.
- A paver's length is the larger of Long and Wide, in the pattern, the border, the order and the
  laying plan, and for saved jobs too. Both fields stay as they were typed.
- At most two pieces share a paver, and a border piece never shares with one from the pattern. The
  pairing is greedy and the shifts are a grid, so neither is sure to be the best possible.
- In the garden, a cut border paver keeps its colour, and **Show cuts** puts a white slash on it. A
  sliver is still red, and a piece that shares a paver is blue. The laying plan and the pictures of
  pavers have no chosen colours, so there a cut border paver is ochre.
- A black bow tie lies across the joint between a cut-back's two pieces. On a piece that replaces
  two, it's where their joint was.
- A cut is given by lengths along the paver's sides. Where those aren't enough, its picture has dots
  too. Straight cuts from mark to mark then leave no stone over 2 mm outside the piece, so a hollow
  of about that depth has a dot, and they take no more than 6 mm too much off. That holds for every
  paver of a shared picture, and for a taper whose odd millimetre is split between its sides.
- Border pavers stay whole while their joints fan out to 12 mm or less, and are tapered otherwise.
- A border paver's outer side stays straight across a hollow, so it overhangs the edging's line.
  That's 1.3 mm for the first kidney's soldiers, and 5.5 mm for its stretchers. It's under 30 mm
  even for the longest paver on the tightest bend.
- A border piece stays within 30 mm of the patio that the wall leaves. Only one that spans a hollow
  behind the wall is measured from the whole curve.
- An edge can't bend tighter than a 400 mm radius, come within 750 mm of itself, or be over 12 m
  across. A point that's pulled too far stops short, and the page says why.
- Those limits apply behind a wall too. So a stock shape against a new wall can be only about 8 m
  deep, and a size can be refused for a bend that's inside the house.
- A typed entry that's out of range, or isn't a number, changes nothing, and the page says why.
- There's one saved job. Every tab shares it, so the next customer's replaces it. Undo doesn't
  outlast a reload, and a browser that's killed can lose its last minute.
- A saved job that can't be read gives way to the kidney, and a notice says so on both screens, but
  not on paper, until the job is changed or the notice is closed. Closing it saves nothing, so a
  reload says it again if the job still hasn't been changed.
- Pegs are about 600 mm apart, or further on a large patio. Bends get more, so that a string from
  peg to peg is never over 35 mm from the edge.
- Each run of edging has a spike every 300 mm. Edging that stops at a wall has one at both ends.
- Jointing sand fills all of the patio that the pieces don't cover. The sub-base allows for a full
  spread at each corner by a wall, so there it's a little generous.
- A border of the pattern's colour comes out of the same packs.
- The densities, the depth of the bed, and the sizes of bags and edging are typical figures, which
  are set in order.stet and printed on the plan. Check them against your own stock.

## Stet's parts

It uses the look, zoomable, data_table, undo, tabs, toasts, tooltips, shortcuts and icons. It leaves
extra/gestures, since zoomable pans the garden, a point's drag needs only one pointer, and its slack
for a tap can't be set to 8 pixels for a finger and none for a mouse. It leaves extra/panes, since
the side panels have nothing to gain from being resized, and have to stack on a phone. It has no
dialog or menu, since every change can be undone and every choice is in view.
