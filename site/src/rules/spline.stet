// A smooth closed curve through some points. It's Hobby's spline, from Metafont, which bends as a
// hose does when it's laid out on a lawn. Points spaced evenly round a circle give that circle.
import ./geometry { Point, Ring, around, distance, heading, turn }

// The curve is followed in straight steps of about this many millimetres.
const step = 50.0

// Each round of the solver halves its error.
const solver_rounds = 24

// The stretch of curve from each point to the next, without its last point. No two neighbouring
// points may be the same.
pub fn spans(points: [Point]) -> List<List<Point>> {
  chords = List.filled_by(points.size, i => around(points, i + 1) - points[i])
  turns = List.filled_by(points.size, i => turn(around(chords, i - 1), chords[i]))
  leaving = leaving_angles(chords, turns)
  List.filled_by(points.size, i => {
    arriving = around(turns, i + 1) + around(leaving, i + 1)
    span(points[i], chords[i], leaving[i], arriving)
  })
}

pub fn curve(points: [Point]) -> Ring { spans(points).flat_map(stretch => stretch) }

// The angle between each chord and the curve at its start, which is chosen so that the curve bends
// about as hard on both sides of the point.
fn leaving_angles(chords: [Point], turns: [F64]) -> List<F64> {
  var angles = List.filled(chords.size, 0.0)
  for _ in 0..solver_rounds {
    for i in 0..chords.size {
      (before, after) = (around(chords, i - 1).length(), chords[i].length())
      pull_behind = after * (around(angles, i - 1) + 2.0 * turns[i])
      pull_ahead = before * (around(angles, i + 1) + around(turns, i + 1))
      angles[i] = -(pull_behind + pull_ahead) / (2.0 * (before + after))
    }
  }

  angles
}

fn span(start: Point, chord: Point, leaving: F64, arriving: F64) -> List<Point> {
  end = start + chord
  out = start + arm(chord, leaving)
  back = end - arm(chord, arriving)
  count = (max(chord.length(), distance(start, out) + distance(end, back)) / step).ceil()
  List.filled_by(count.to_int_clamped(1, 10_000), i => {
    t = F64(i) / count
    middle = out.mix(back, t)
    start.mix(out, t).mix(middle, t).mix(middle.mix(back.mix(end, t), t), t)
  })
}

// The Bézier control arm for an arc of a circle that meets the chord at this angle. An arm stops
// growing once the curve doubles back.
fn arm(chord: Point, angle: F64) -> Point {
  chord.rotate(heading(angle)) * (2.0 / (3.0 * max(1.0 + angle.cos(), 0.5)))
}
