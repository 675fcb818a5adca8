# Curved Patio Paver Cuts

A page for a trade counter. Pull a patio's curved edge over a paving pattern, and see every cut
piece, the slivers to avoid, and what to buy. It runs in the browser with no server, and keeps the
job there between visits. It's written in Stet, whose pages are experimental, and it has only been
tried in Chromium.

    stet run --watch    # serves it at http://127.0.0.1:8080, and needs Node 22.15 or later
    stet prove          # proves the claims
    stet test           # runs the tests, some of them in Chromium
    stet release        # writes the site to site/dist

## Using it

1. Pick a shape and drag its points, or type a size. Drag a **+** to add a point. The arrow keys
   move the point that has the focus, Delete removes it, and Escape abandons a drag.
2. Choose brick or herringbone, a border course, the paver's size and the pack's. A patio can run
   up against a house wall.
3. Slivers are ringed in red. The page tries the pattern in 180 positions, and **Shift the
   pattern** takes the best. You can also slide it by the knob in the middle.
4. Click a cut piece to see the paver that it comes from, and the piece that shares it.
5. **Print** gives the laying plan: the order, pegs for setting out, the paver to lay first,
   numbered maps of the cut pieces, and a picture of each paver to be sawn.

## The rules that it keeps

The rules are in site/src/rules, which has no vars or views.

| Rule | Proved | Only tested |
|-|-|-|
| Every piece comes from a counted paver. | Each of a plan's pieces comes from exactly one of its pavers, and each paver gives one piece or two (batch.stet). That a piece fits on a paver is checked as each is made (piece.stet). | That the pieces fill the patio without overlapping, and that the drawings and the cutting list show just those pieces. |
| A shared paver leaves room for the saw. | A straight strip as wide as the design's saw cut lies between the two pieces, so no corner of one is that close to a corner of the other (saw.stet). This is checked on every pair, and one that failed would get two pavers. | That pairs are found at all, and that a piece is only turned, and never flipped face down. |
| A suggested shift never adds slivers. | A shift is offered just if the whole plan, laid again, has fewer slivers, which is checked for every offer. Taking an offer never adds a sliver, even if the design has changed since (suggestion.stet). | Measuring a sliver, and finding the best of the 180 positions. |
| Orders round up to whole packs. | Every purchase covers what's needed, and one pack fewer wouldn't (packs.stet). The pavers ordered in each colour cover the plan's count and the spares (order.stet). | How much edging, sub-base and sand is needed, and what the order's table shows. |

The proofs are about calls that return, and don't rule out a panic in the geometry. That's tested on
generated patios, against plain measures of overlap, holes and distance.

## What it decides for you

- Joints are 3 mm, and pieces are marked out to the millimetre. A gap too narrow for a 5 mm piece
  is left to the jointing sand, and isn't counted as a piece or a sliver.
- A sliver is a piece that would pass through a 30 mm gap. You can change that limit.
- At most two pieces share a paver, and a border piece never shares with one from the pattern. The
  pairing is greedy and the shifts are a grid, so neither is sure to be the best possible.
- Border pavers stay whole while their joints fan out to 12 mm or less, and are tapered otherwise.
- An edge can't bend tighter than a 400 mm radius, come within 750 mm of itself, or be over 12 m
  across. A point that's pulled too far stops short, and the page says why.
- A border of the pattern's colour comes out of the same packs.
- The densities, the depth of the bed, and the sizes of bags and edging are typical figures, which
  are set in order.stet and printed on the plan. Check them against your own stock.

## Stet's parts

It uses the look, zoomable, data_table, undo, tabs, toasts, tooltips, shortcuts and icons. It leaves
extra/gestures, since zoomable pans the garden and a point's drag needs only one pointer. It leaves
extra/panes, since the side panels have nothing to gain from being resized, and have to stack on a
phone. It has no dialog or menu, since every change can be undone and every choice is in view.
