// Tries a design's pattern in many positions, a few at a time, and counts the slivers that
// are left in each once it's cut back. It only nominates a shift. It's suggestion.stet that decides
// whether to offer it.
import ./cut_back { Layout }
import ./design { Design }
import ./pattern { Pattern, Shift }
import ./plan { Ground, count_slivers, count_small }
import ./score { Score }

// The positions are a grid over one repeat of the pattern. A brick pattern is the same after half
// of both its repeats, so one count is odd, or half of the positions would be tried twice.
const columns = 15
const rows = 12
pub const position_count = columns * rows

pub data Trial { shift: Shift, score: Score, pieces: Int }

pub type Survey {
  design: Design,
  ground: Ground,
  border_slivers: Int,
  pub readonly trials: List<Trial> = [],
}

pub fn Survey.new(design: Design) -> Survey {
  ground = Ground(design)
  Survey { design, border_slivers: count_slivers(ground.border, design.sliver_limit), ground }
}

// A survey holds good wherever the pattern is now.
pub fn Survey.is_of(self, design: Design) -> Bool {
  Design { ..design, shift: @design.shift } == @design
}

pub fn Survey.is_finished(self) -> Bool { @trials.size >= position_count }

pub fn Survey.try_next(edit self) {
  if @is_finished() { return }
  (first, second) = @design.pattern().repeats()
  (column, row) = (@trials.size % columns, @trials.size / columns)
  shift = Shift.near(first * (F64(column) / F64(columns)) + second * (F64(row) / F64(rows)))
  (cure, limit) = (@design.cut_back, @design.sliver_limit)
  pattern = Pattern { ..@design.pattern(), shift }
  (edge, beside) = @ground.field.edge_pieces(pattern, piece => cure.covers(piece, limit))
  Layout { pieces, cut_backs } = Layout(edge + beside, cure, limit)
  score = Score {
    slivers: @border_slivers + count_slivers(pieces, limit),
    small_pieces: if cure == :small_pieces { count_small(pieces, limit) } else { 0 },
    cut_backs: cut_backs.size,
  }

  // A neighbour that's left whole adds nothing to the cutting.
  unused = pieces.count(piece => piece.is_whole() and beside.has(piece))
  @trials.push(Trial { shift, score, pieces: pieces.size - unused })
}

// The position with the best score, and then the least cutting. Since the pattern repeats,
// it's given as the nearest such position to where the pattern is now.
pub fn Survey.best_near(self, now: Shift) -> Shift? {
  best = try @trials.min_by(trial => (trial.score, trial.pieces))
  Shift.near(now.offset() + @design.pattern().shortest(best.shift.offset() - now.offset()))
}

// How many positions gave each number of slivers, from none up to the most that any did.
pub fn Survey.tally(self) -> List<Int> {
  most = @trials.map(trial => trial.score.slivers).max() else return []
  List.filled_by(most + 1, slivers => @trials.count(trial => trial.score.slivers == slivers))
}
