// Turns a design into pieces, and the pavers that they come from.
import ./batch { Batch }
import ./border { Border }
import ./cut_back { Cure, CutBack, Layout, slivers_among }
import ./design { Design, SliverLimit }
import ./field { Field }
import ./geometry { Bounds, Ring }
import ./piece { Format, Piece, all_from, joint }
import ./score { Score }
import ./wall { Run }

// The part of laying a design that doesn't depend on where its pattern has been slid to.
pub data Ground { patio: List<Ring>, border: List<Piece>, field: Field }

pub fn Ground.new(design: Design) -> Ground {
  claim all_from(design.paver(), result.border)

  edge = design.outline.curve()
  border = Border(edge, design.course, design.paver())
  paving_line = design.wall.map(level => level + joint)
  Ground {
    patio: wall.trim(edge, design.wall),
    border: border.pieces.flat_map(piece => wall.trim_piece(piece, paving_line)),
    field: Field(wall.trim(border.inside, paving_line), design.radians()),
  }
}

// The field and the border are separate batches, since they may be of different colours. The
// cut-backs' positions are in the field's.
pub type Plan {
  pub readonly patio: List<Ring>,
  pub readonly edging: List<Run>,
  pub readonly field: Batch,
  pub readonly border: Batch,
  pub readonly cure: Cure,
  pub readonly cut_backs: List<CutBack>,
  pub readonly sliver_limit: SliverLimit,
}

pub fn Plan.new(design: Design) -> Plan {
  // The batches hold just the pieces that were laid, and only the field's are cut back.
  spec laid = Ground(design).field.pieces(design.pattern())
  spec cured = Layout(laid, design.cut_back, design.sliver_limit)
  claim identical(result.field.pieces, cured.pieces)
  claim identical(result.cut_backs, cured.cut_backs)
  claim if design.cut_back == :off {
    identical(result.field.pieces, laid) and result.cut_backs.is_empty()
  }

  claim identical(result.border.pieces, Ground(design).border)

  // Cutting back never adds a sliver.
  claim slivers_among(result.field.pieces, design.sliver_limit)
    <= slivers_among(laid, design.sliver_limit)

  // The pieces are marked on the size of paver that's ordered, whose length is the larger figure.
  claim every piece in result.field.pieces + result.border.pieces {
    piece.format.length == max(design.format.length, design.format.width)
      and piece.format.width == min(design.format.length, design.format.width)
  }

  claim result.field.kerf == design.kerf and result.border.kerf == design.kerf
  claim result.sliver_limit == design.sliver_limit and result.cure == design.cut_back

  ground = Ground(design)
  layout = Layout(ground.field.pieces(design.pattern()), design.cut_back, design.sliver_limit)
  Plan {
    edging: ground.patio.flat_map(ring => wall.open_runs(ring, design.wall)),
    field: Batch(layout.pieces, design.kerf),
    border: Batch(ground.border, design.kerf),
    cure: design.cut_back,
    cut_backs: layout.cut_backs,
    patio: ground.patio,
    sliver_limit: design.sliver_limit,
  }
}

// Swapping Long and Wide leaves the plan as it was, and so the order that's made from it.
pub proof fn a_swap_changes_nothing(design: Design, swapped: Format) {
  require swapped.length == design.format.width and swapped.width == design.format.length

  spec other = Design { ..design, format: swapped }
  claim if Plan(design) returns plan and Plan(other) returns other_plan {
    identical(other_plan, plan)
  }
}

pub fn count_slivers(pieces: [Piece], limit: SliverLimit) -> Size {
  pieces.count(piece => piece.is_sliver(limit))
}

pub fn Plan.slivers(self) -> Int {
  // A sliver counts once, wherever it's laid, whether it's thin all over or at a waist. A piece
  // that's just at the limit isn't one.
  claim result == (@field.pieces + @border.pieces).count(piece => {
    piece.thickness() < F64(@sliver_limit) or piece.waist() is some(width) and width < @sliver_limit
  })

  count_slivers(@field.pieces, @sliver_limit) + count_slivers(@border.pieces, @sliver_limit)
}

pub fn count_small(pieces: [Piece], limit: SliverLimit) -> Size {
  pieces.count(piece => piece.is_small(limit))
}

// The border's pieces are never counted as small.
pub fn Plan.small_pieces(self) -> Int {
  claim result == @field.pieces.count(piece => {
    not piece.is_sliver(@sliver_limit)
      and 4.0 * piece.area() < F64(piece.format.length * piece.format.width)
  })

  count_small(@field.pieces, @sliver_limit)
}

pub fn Plan.score(self) -> Score {
  small_pieces = if @cure == :small_pieces { @small_pieces() } else { 0 }
  Score { slivers: @slivers(), small_pieces, cut_backs: @cut_backs.size }
}

pub fn Plan.cut_count(self) -> Int {
  claim result == @piece_count() - (@field.pieces + @border.pieces).count(piece => piece.is_whole())

  @field.pieces.count(piece => not piece.is_whole())
    + @border.pieces.count(piece => not piece.is_whole())
}

pub fn Plan.piece_count(self) -> Int { @field.pieces.size + @border.pieces.size }

// This is the "Pavers used" that the customer reads.
pub fn Plan.paver_count(self) -> Int {
  // There's a paver for every piece, but for the second piece of each pair that shares.
  claim result == @piece_count() - @field.shared_count() - @border.shared_count()

  @field.pavers.size + @border.pavers.size
}

// In square millimetres.
pub fn Plan.area(self) -> F64 { @patio.sum(ring => geometry.area(ring)) }

pub fn Plan.edging_length(self) -> F64 { @edging.sum(run => run.length) }

pub fn Plan.bounds(self) -> Bounds { Bounds.of(@patio.flat_map(ring => ring)) }
