// The cutting list: each paver that goes under the saw, with the pieces that come out of it.
import ./batch { Batch }
import ./piece { Piece }
import ./plan { Plan }
import ./saw { Strip }

// A cut piece. Names count clockwise round the patio, and the border's begin with a B.
pub data Cut { name: Text, piece: Piece, is_sliver: Bool }

pub data SawnPaver { first: Cut, second: (Cut, Strip)?, is_border: Bool }

pub fn SawnPaver.cuts(self) -> List<Cut> {
  if @second is some((second, _)) { [@first, second] } else { [@first] }
}

pub fn SawnPaver.title(self) -> Text { @cuts().map(cut => cut.name).join(" + ") }

// The page draws its cut pieces from this list, so it can't show one that has no paver.
pub fn cutting_list(plan: Plan) -> List<SawnPaver> {
  sawn_pavers(plan.field, plan.sliver_limit, false)
    + sawn_pavers(plan.border, plan.sliver_limit, true)
}

fn sawn_pavers(batch: Batch, sliver_limit: Int, is_border: Bool) -> List<SawnPaver> {
  cuts = named_cuts(batch.pieces, sliver_limit, if is_border { "B" } else { "" })
  var sawn = List<SawnPaver>()
  for paver in batch.pavers.sorted_by(paver => paver.earliest()) {
    match paver {
      :single(position) => {
        first = cuts.get(position) else continue
        sawn.push(SawnPaver { first, second: none, is_border })
      }
      :shared(pair) => {
        first = cuts.get(pair.first) else panic("a whole paver is shared")
        second = cuts.get(pair.second) else panic("a whole paver is shared")
        sawn.push(SawnPaver { first, second: (second, pair.strip), is_border })
      }
    }
  }

  sawn
}

// The cut pieces, by their positions in the batch.
fn named_cuts(pieces: [Piece], sliver_limit: Int, prefix: Str) -> Map<Size, Cut> {
  var cuts = Map<Size, Cut>()
  for position, piece in pieces {
    if piece.is_whole() { continue }
    name = "{prefix}{cuts.size + 1}"
    cuts[position] = Cut { name, piece, is_sliver: piece.is_thinner_than(sliver_limit) }
  }

  cuts
}
