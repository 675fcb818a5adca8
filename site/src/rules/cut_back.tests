import ./piece { Format }
import ./samples { box, laid_at }

fn whole_at(x: F64, y: F64) -> Piece { laid_at(x, y, box(0, 0, 200, 100)) }

// The left, top, right and bottom of each piece once the cut-backs have been made.
fn boxes(laid: [Piece], cure: Cure) -> List<List<F64>> {
  Layout(laid, cure, 30).pieces.map(piece => {
    Bounds { left, top, right, bottom } = Bounds.of(piece.ring())
    [left, top, right, bottom]
  })
}

test "a sliver is cured unless it's Off, and the other pieces stay as they were" {
  laid = [
    whole_at(406, 0), laid_at(0, 0, box(180, 0, 200, 100)), whole_at(0, 500), whole_at(203, 0),
  ]
  expect Layout(laid, :off, 30) == Layout { pieces: laid, cut_backs: [] }
  cure = each(Cure.slivers, Cure.small_pieces)
  expect boxes(laid, cure)
    == [[406, 0, 606, 100], [180, 0, 303, 100], [306, 0, 403, 100], [0, 500, 200, 600]]
  layout = Layout(laid, cure, 30)
  expect layout.pieces[0] == laid[0] and layout.pieces[3] == laid[2]
  expect layout.cut_backs.map(it => (it.joined, it.rest)) == [(1, some(2))]
  expect Layout([], cure, 30).pieces.is_empty()
}

test "a small piece is under a quarter of a paver, and is cured only if that's chosen" {
  for (width, cure, count) in [
    (49, Cure.slivers, 0),
    (49, :small_pieces, 1),
    (50, :small_pieces, 0),
  ] {
    laid = [laid_at(0, 0, box(200 - width, 0, 200, 100)), whole_at(203, 0)]
    expect Layout(laid, cure, 30).cut_backs.size == count
  }
}

test "no cure leaves a sliver, and only a sliver's may leave a small piece" {
  for (width, rest, count) in [(20, 29, 0), (20, 30, 1), (40, 49, 0), (40, 50, 1)] {
    laid = [
      laid_at(0, 0, box(200 - width, 0, 200, 100)),
      laid_at(203, 0, box(0, 0, 103 + rest, 100)),
    ]
    expect Layout(laid, :small_pieces, 30).cut_backs.size == count
  }
}

test "two slivers can make one piece" {
  laid = [laid_at(0, 0, box(180, 0, 200, 100)), laid_at(203, 0, box(0, 0, 10, 100))]
  expect boxes(laid, :slivers) == [[180, 0, 213, 100]]
  expect Layout(laid, :slivers, 30).cut_backs.map(it => it.rest) == [none]
  expect Layout(laid, :slivers, 34).cut_backs.is_empty()
}

test "a neighbour goes to a sliver before a small piece, and then in reading order" {
  (left, right) = (laid_at(0, 0, box(180, 0, 200, 100)), laid_at(406, 0, box(0, 0, 20, 100)))
  small = laid_at(0, 0, box(160, 0, 200, 100))
  expect boxes([small, whole_at(203, 0), right], :small_pieces)
    == [[160, 0, 200, 100], [303, 0, 426, 100], [203, 0, 300, 100]]
  expect boxes([right, whole_at(203, 0), left], :slivers)
    == [[406, 0, 426, 100], [180, 0, 303, 100], [306, 0, 403, 100]]
}

// A straight edge cuts a sliver off a square paver's corner. The neighbours on its right and below
// it reach this far from their joints with it.
fn corner_between(right: Int, below: Int) -> List<F64> {
  square = Format { length: 200, width: 200 }
  laid = [
    laid_at(0, 0, [(200, 170), (200, 200), (170, 200)], square),
    laid_at(0, 203, [(167, 0), (200, 0), (200, below), (167 - below, below)], square),
    laid_at(203, 0, [(0, 167), (right, 167 - right), (right, 200), (0, 200)], square),
  ]

  boxes(laid, :slivers)[0]
}

test "the way that's taken has the largest smallest piece, or else is first in reading order" {
  expect corner_between(50, 60) == [107, 170, 200, 263]
  expect corner_between(60, 50) == [170, 107, 263, 200]
  expect corner_between(60, 60) == [170, 107, 263, 200]
}
