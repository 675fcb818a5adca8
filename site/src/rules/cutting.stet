// The cutting list: each paver that goes under the saw, with the pieces that come out of it.
import ./batch { Batch }
import ./clearance { leaves_room }
import ./geometry { Pose }
import ./piece { Format, Piece }
import ./plan { Plan }
import ./saw { Strip }

// A cut piece. Names count clockwise round the patio, and the border's begin with a B.
// `number` is the one in its name, and `position` is its place in its batch.
pub data Cut { name: Text, number: Int, position: Size, piece: Piece, is_sliver: Bool }

pub data SawnPaver { first: Cut, second: (Cut, Strip)?, is_border: Bool }

pub fn SawnPaver.cuts(self) -> List<Cut> {
  if @second is some((second, _)) { [@first, second] } else { [@first] }
}

pub fn SawnPaver.format(self) -> Format { @first.piece.format }

pub fn SawnPaver.strip(self) -> Strip? { @second.map(((_, strip)) => strip) }

// How many times this paver gives the piece at a position of the border's batch, or the field's.
spec fn SawnPaver.yield_of(self, is_border: Bool, position: Int) -> Int {
  if @is_border != is_border { return 0 }
  (if @first.position == position { 1 } else { 0 })
    + (if @second is some((second, _)) and second.position == position { 1 } else { 0 })
}

// Each of the batch's cut pieces is on the list once, and no whole one is.
spec fn lists_each_cut(list: [SawnPaver], batch: Batch, is_border: Bool) -> Bool {
  every position, piece in batch.pieces {
    list.sum(paver => paver.yield_of(is_border, position)) == if piece.is_whole() { 0 } else { 1 }
  }
}

spec fn Cut.is_from(self, batch: Batch, sliver_limit: Int) -> Bool {
  @position < batch.pieces.size
    and identical(@piece, batch.pieces[@position])
    and @is_sliver == @piece.is_sliver(sliver_limit)
}

// The pieces are the batch's own, and two that share are in the order that leaves room for the saw.
spec fn SawnPaver.is_from(self, batch: Batch, sliver_limit: Int) -> Bool {
  @first.is_from(batch, sliver_limit)
    and if @second is some((second, strip)) {
      second.is_from(batch, sliver_limit)
        and leaves_room(strip, @first.piece, second.piece, batch.kerf)
    } else {
      true
    }
}

// The page draws its cut pieces from this list, so it can't show one that has no paver.
pub fn cutting_list(plan: Plan) -> List<SawnPaver> {
  claim lists_each_cut(result, plan.field, false) and lists_each_cut(result, plan.border, true)
  claim every paver in result {
    paver.is_from(if paver.is_border { plan.border } else { plan.field }, plan.sliver_limit)
  }

  // No pair is split, which would take a paver that hasn't been counted.
  claim result.count(paver => paver.second is not none)
    == plan.field.shared_count() + plan.border.shared_count()

  sawn_pavers(plan.field, plan.sliver_limit, false)
    + sawn_pavers(plan.border, plan.sliver_limit, true)
}

fn sawn_pavers(batch: Batch, sliver_limit: Int, is_border: Bool) -> List<SawnPaver> {
  claim lists_each_cut(result, batch, is_border)
  claim result.count(paver => paver.second is not none) == batch.shared_count()
  claim every paver in result {
    paver.is_border == is_border and paver.is_from(batch, sliver_limit)
  }

  cuts = named_cuts(batch.pieces, sliver_limit, if is_border { "B" } else { "" })
  var sawn = List<SawnPaver>()
  pavers = batch.pavers.sorted_by(paver => paver.earliest())
  for done, paver in pavers {
    invariant every position in 0..batch.pieces.size {
      sawn.sum(it => it.yield_of(is_border, position))
        == if cuts.has(position) { pavers[..done].sum(it => it.yield_of(position)) } else { 0 }
    }

    match paver {
      :single(position) => {
        first = cuts.get(position) else continue
        sawn.push(SawnPaver { first, second: none, is_border })
      }
      :shared(pair) => {
        first = cuts.get(pair.first) else panic("a whole paver is shared")
        second = cuts.get(pair.second) else panic("a whole paver is shared")
        sawn.push(SawnPaver { first, second: (second, pair.strip), is_border })
      }
    }
  }

  sawn
}

// A cut-back's pieces, by the names that they have on the cutting list.
pub data NamedCutBack { joined: Text, rest: Text?, seam: Pose }

pub fn named_cut_backs(plan: Plan) -> List<NamedCutBack> {
  if plan.cut_backs.is_empty() { return [] }
  cuts = named_cuts(plan.field.pieces, plan.sliver_limit, "")
  plan.cut_backs.map(it => NamedCutBack {
    joined: name_at(cuts, it.joined),
    rest: it.rest.map(position => name_at(cuts, position)),
    seam: it.seam,
  })
}

fn name_at(cuts: Map<Size, Cut>, position: Size) -> Text {
  cuts.get(position)?.name else panic("a cut-back has left a whole paver")
}

// The cut pieces, by their positions in the batch.
fn named_cuts(pieces: [Piece], sliver_limit: Int, prefix: Str) -> Map<Size, Cut> {
  claim every position, piece in pieces { result.has(position) == not piece.is_whole() }
  claim every position, cut in result {
    position < pieces.size
      and cut.position == position
      and identical(cut.piece, pieces[position])
      and cut.is_sliver == cut.piece.is_sliver(sliver_limit)
  }

  var cuts = Map<Size, Cut>()
  for position, piece in pieces {
    if piece.is_whole() { continue }
    number = cuts.size + 1
    is_sliver = piece.is_sliver(sliver_limit)
    cuts[position] = Cut { name: "{prefix}{number}", number, position, piece, is_sliver }
  }

  cuts
}
