// Which paver each piece comes from.
import ./clearance { leaves_room, stay_apart }
import ./piece { Piece }
import ./saw { Kerf, Profile, Strip, widest_strip }

// A paver off the pallet. Its pieces are given by their positions in the batch.
pub type Paver = single(Size) | shared(Pair)
pub data Pair { first: Size, second: Size, strip: Strip }

// How many times this paver gives the piece at a position.
pub spec fn Paver.yield_of(self, position: Int) -> Int {
  match self {
    :single(only) => if only == position { 1 } else { 0 }
    :shared(pair) =>
      (if pair.first == position { 1 } else { 0 }) + (if pair.second == position { 1 } else { 0 })
  }
}

// The position of the first piece that this paver is needed for.
pub fn Paver.earliest(self) -> Size {
  match self {
    :single(only) => only
    :shared(pair) => min(pair.first, pair.second)
  }
}

fn Paver.is_possible(self, pieces: [Piece], kerf: Kerf) -> Bool {
  match self {
    :single(only) => only < pieces.size
    :shared(pair) => pair.first < pieces.size
      and pair.second < pieces.size
      and pair.first != pair.second
      and pair.strip.separates(pieces[pair.first], pieces[pair.second], kerf)
  }
}

// Some pieces of one colour, and the pavers that they use up.
pub type Batch {
  pub readonly pieces: List<Piece>,
  pub readonly pavers: List<Paver>,
  pub readonly kerf: Kerf,
}
  // Every piece comes from exactly one paver.
  claim every position in 0..@pieces.size { @pavers.sum(paver => paver.yield_of(position)) == 1 }
  // So there's one paver fewer than there are pieces for each paver that's shared.
  claim @pieces.size == @pavers.size + @pavers.count(paver => paver is :shared(_))
  // Every paver gives a real piece, and a shared one has room for the saw.
  claim every paver in @pavers {
    match paver {
      :single(only) => only < @pieces.size
      :shared(pair) => pair.first < @pieces.size
        and pair.second < @pieces.size
        and pair.first != pair.second
        and leaves_room(pair.strip, @pieces[pair.first], @pieces[pair.second], @kerf)
    }
  }

pub spec fn Batch.shared_count(self) -> Int { @pavers.count(paver => paver is :shared(_)) }

// In any batch, no point of a piece is within the blade's width of a piece that shares its paver.
pub proof fn sharers_stay_apart(batch: Batch, pair: Pair) {
  require batch.pavers.has(:shared(pair))
  claim stay_apart(pair.strip, batch.pieces[pair.first], batch.pieces[pair.second], batch.kerf)

  clearance.room_is_enough(
    pair.strip,
    batch.pieces[pair.first],
    batch.pieces[pair.second],
    batch.kerf,
  )
}

pub fn Batch.new(take pieces: List<Piece>, kerf: Kerf) -> Batch {
  claim identical(result.pieces, pieces) and result.kerf == kerf

  var pavers = List<Paver>()
  var is_counted = List.filled(pieces.size, false)
  for pair in propose_pairs(pieces, kerf) {
    invariant every i in 0..pieces.size {
      pavers.sum(paver => paver.yield_of(i)) == if is_counted[i] { 1 } else { 0 }
    }

    invariant is_counted.count(it => it) == pavers.size + pavers.count(paver => paver is :shared(_))

    paver = Paver.shared(pair)
    if paver.is_possible(pieces, kerf)
        and not is_counted[pair.first]
        and not is_counted[pair.second] {
      is_counted[pair.first] = true
      is_counted[pair.second] = true
      pavers.push(paver)
    }
  }

  for position in 0..pieces.size {
    invariant every i in 0..pieces.size {
      pavers.sum(paver => paver.yield_of(i)) == if is_counted[i] or i < position { 1 } else { 0 }
    }

    invariant position + is_counted[position..].count(it => it)
      == pavers.size + pavers.count(paver => paver is :shared(_))

    if not is_counted[position] { pavers.push(:single(position)) }
  }

  Batch { pieces, pavers, kerf }
}

data Candidate { position: Size, area: F64, profile: Profile }

// Gives each cut piece, from the largest down, the largest partner that fits in its offcut. That
// saves the small pieces for the offcuts that nothing else would fit.
fn propose_pairs(pieces: [Piece], kerf: Kerf) -> List<Pair> {
  var waiting = List<Candidate>()
  for position, piece in pieces {
    if piece.is_whole() { continue }
    waiting.push(Candidate { position, area: piece.area(), profile: Profile.of(piece) })
  }

  waiting.sort_by(candidate => candidate.area)
  var pairs = List<Pair>()
  while waiting.pop() is some(first) {
    format = pieces[first.position].format
    offcut = F64(format.length * format.width) - first.area
    for i in reverse 0..waiting.partition_point(candidate => candidate.area < offcut) {
      strip = widest_strip(first.profile, waiting[i].profile, kerf) else continue
      pairs.push(Pair { first: first.position, second: waiting.remove(i).position, strip })
      break
    }
  }

  pairs
}
