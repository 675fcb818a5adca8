// The field is the part of the patio that's laid in the pattern.
import ./clip { Edge }
import ./geometry { Bounds, Point, Pose, Ring, heading, point }
import ./pattern { Pattern, Slot }
import ./piece { Piece, all_from, joint }

// The region to fill, turned so that the pattern's rows are level.
pub type Field { frame: Pose, rings: List<Ring>, edges: List<Edge> }

// The rows run at `angle`, in radians clockwise from the garden's x axis.
pub fn Field.new(region: [Ring], angle: F64) -> Field {
  frame = Pose { origin: point(0, 0), along: heading(angle) }
  rings = region.map(ring => ring.map(corner => frame.to_inner(corner)))
  Field { frame, edges: rings.flat_map(ring => clip.edges_of(ring)), rings }
}

// Every piece in the field. Those at its edge come first, in order round it.
pub fn Field.pieces(self, pattern: Pattern) -> List<Piece> {
  claim all_from(pattern.format, result)

  crossed = @crossed_slots(pattern)
  var pieces = @clip_slots(pattern, crossed)
  for slot in pattern.slots_in(Bounds.of(@rings.flat_map(ring => ring))) {
    if not crossed.has(slot) and @whole_in(pattern, slot) is some(piece) { pieces.push(piece) }
  }

  pieces
}

// Just the pieces at the field's edge, which is much quicker. With them come the other pavers that
// are a joint away from any that needs its neighbours.
pub fn Field.edge_pieces(
  self,
  pattern: Pattern,
  needs_neighbours: fn(Piece) -> Bool,
) -> (List<Piece>, List<Piece>) {
  crossed = @crossed_slots(pattern)
  pieces = @clip_slots(pattern, crossed)
  var beside = Set<Slot>()
  for piece in pieces {
    if not needs_neighbours(piece) { continue }
    reach = Bounds.of(piece.ring().map(corner => @frame.to_inner(corner))).grown(F64(joint + 1))
    for slot in pattern.slots_in(reach) {
      if not crossed.has(slot) { _ = beside.add(slot) }
    }
  }

  var neighbours = List<Piece>()
  for slot in beside {
    if @whole_in(pattern, slot) is some(piece) { neighbours.push(piece) }
  }

  (pieces, neighbours)
}

// A slot that the edge doesn't run through has a whole paver, or else it's outside the field.
fn Field.whole_in(self, pattern: Pattern, slot: Slot) -> Piece? {
  middle = pattern.window(slot).middle()
  if not @rings.any(ring => geometry.encloses(ring, middle)) { return none }
  Piece.whole(pattern.format, @frame.carry(pattern.pose(slot)))
}

// The slots that the field's edge runs through, each with the edges that do.
fn Field.crossed_slots(self, pattern: Pattern) -> Map<Slot, List<Edge>> {
  var crossed = Map<Slot, List<Edge>>()
  for edge in @edges {
    for slot in pattern.slots_in(Bounds.of([edge.from, edge.to])) {
      if edge.touches(pattern.window(slot)) { crossed.get_or_insert(slot, []).push(edge) }
    }
  }

  crossed
}

fn Field.clip_slots(self, pattern: Pattern, crossed: Map<Slot, List<Edge>>) -> List<Piece> {
  claim all_from(pattern.format, result)

  var pieces = List<Piece>()
  for slot, edges in crossed {
    pose = pattern.pose(slot)
    for part in clip.parts_in(pattern.window(slot), edges) {
      shape = part.map(corner => pose.to_inner(corner))
      if Piece.cut(pattern.format, @frame.carry(pose), shape) is some(piece) { pieces.push(piece) }
    }
  }

  pieces
}
