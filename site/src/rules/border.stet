// The course of pavers that runs round the patio's edge.
//
// On a gentle bend the pavers stay whole, and their joints fan out. On a tighter one each is cut
// to a taper. One or two cut pavers close the course where it meets its own start.
import json { Json }
import ./clip
import ./geometry { Bounds, Point, Pose, Ring, around, point }
import ./piece { Format, Piece, all_from, joint }
import ./track { Station, Track }

pub table Course | label: Str {
  bare           | "None"
  soldier        | "Soldier"
  stretcher      | "Stretcher"
}

pub Course is Json

// A joint may fan out to this many millimetres before its pavers are tapered.
pub const widest_joint = 12

// Each of the pavers beside a joint may add half of that, less a margin for the error in its step.
const widest_fan = F64(widest_joint - joint) / 2.0 - 0.25

// A whole paver may take this much out of its two joints, rather than be shaved.
const squeeze = 1.0

// `inside` is what's left for the pattern, and stops a joint short of the border.
pub data Border { pieces: List<Piece>, inside: Ring }

pub fn Border.new(edge: Ring, course: Course, format: Format) -> Border {
  claim all_from(format, result.pieces)

  if course == :bare { return Border { pieces: [], inside: edge } }

  stance = Stance { format, is_upright: course == :soldier }
  stations = stance.stations(Track(edge))
  bays = List.filled_by(stations.size, i => stance.bay(stations[i], around(stations, i + 1)))
  inside = List.filled_by(stations.size, i => {
    // A joint is slanted to the pavers on both sides of it, and has to get past the backs of both.
    station = stations[i]
    slant = min(bays[i].slant_of(station), around(bays, i - 1).slant_of(station))
    station.place + station.inward * ((stance.depth() + F64(joint)) / slant)
  })

  Border { pieces: bays.flat_map(bay => stance.fill(bay)), inside }
}

// How the border's pavers stand. An upright one has its end to the edge.
data Stance { format: Format, is_upright: Bool }

fn Stance.face(self) -> F64 {
  F64(if @is_upright { @format.width } else { @format.length })
}

fn Stance.depth(self) -> F64 {
  F64(if @is_upright { @format.length } else { @format.width })
}

// The space for one paver, between two joints. In its frame, x runs along the patio's edge and y
// runs inward. Its corners go clockwise from the start of its outer side.
data Bay { frame: Pose, corners: Ring }

fn Stance.bay(self, start: Station, end: Station) -> Bay {
  frame = Pose { origin: start.place, along: (end.place - start.place).normalize_or_zero() }
  (outer_start, inner_start) = @side(frame, start, F64(joint) / 2.0)
  (outer_end, inner_end) = @side(frame, end, -F64(joint) / 2.0)
  Bay { frame, corners: [outer_start, outer_end, inner_end, inner_start] }
}

// The two ends of a bay's side, which is `clearance` past the middle of the joint at a station.
fn Stance.side(self, frame: Pose, station: Station, clearance: F64) -> (Point, Point) {
  outer = frame.to_inner(station.place)
  inward = frame.to_inner(station.place + station.inward) - outer
  start = point(outer.x + clearance / inward.y, 0)
  (start, start + inward * (@depth() / inward.y))
}

// The cosine of the angle between a station's joint and a square side.
fn Bay.slant_of(self, station: Station) -> F64 { @frame.along.cross(station.inward) }

// Where the widest whole paver that fits would start and end.
fn Bay.room(self) -> (F64, F64) {
  (max(@corners[0].x, @corners[3].x), min(@corners[1].x, @corners[2].x))
}

// Where a paver has to start and end if it's to be cut to fill the bay.
fn Bay.reach(self) -> (F64, F64) {
  (min(@corners[0].x, @corners[3].x), max(@corners[1].x, @corners[2].x))
}

// How much a whole paver would widen the worse of its two joints. They differ where a bend changes.
fn Bay.fan(self) -> F64 {
  max((@corners[0].x - @corners[3].x).abs(), (@corners[1].x - @corners[2].x).abs())
}

fn length_of(span: (F64, F64)) -> F64 { span.1 - span.0 }

// Where the joints go, all the way round.
fn Stance.stations(self, track: Track) -> List<Station> {
  var marks: List<F64> = [0.0]
  loop {
    last = marks[marks.size - 1]
    step = @step_from(track, last)
    left = track.length - last
    if left < step / 2.0 {
      // The last gap would make a sliver, so the paver before it is cut as well, and they share.
      marks[marks.size - 1] = (marks[marks.size - 2] + track.length) / 2.0
    }

    if left <= step { return marks.map(mark => track.at(mark)) }
    marks.push(last + step)
  }
}

// How much of the edge the paver that starts here takes up.
fn Stance.step_from(self, track: Track, mark: F64) -> F64 {
  start = track.at(mark)
  tapered = @step_to_fit(track, mark, false)

  // On a tight bend, the search for a whole paver's step might never settle.
  if @bay(start, track.at(mark + tapered)).fan() > widest_fan { return tapered }
  whole = @step_to_fit(track, mark, true)
  if @bay(start, track.at(mark + whole)).fan() > widest_fan { tapered } else { whole }
}

// The step that gives a bay just room for a whole paver, or else one that a taper just fills.
fn Stance.step_to_fit(self, track: Track, mark: F64, stays_whole: Bool) -> F64 {
  pitch = @face() + F64(joint)
  start = track.at(mark)
  var step = pitch
  for _ in 0..4 {
    bay = @bay(start, track.at(mark + step))
    step *= pitch / (length_of(if stays_whole { bay.room() } else { bay.reach() }) + F64(joint))
  }

  step
}

fn Stance.fill(self, bay: Bay) -> List<Piece> {
  claim all_from(@format, result)

  fits_whole = length_of(bay.room()) >= @face() - squeeze
  (start, end) = if fits_whole { bay.room() } else { bay.reach() }

  left = (start + end - @face()) / 2.0
  window = Bounds { left: 0, top: 0, right: @face(), bottom: @depth() }
  in_window = Pose.filling(window, @is_upright)
  pose = bay.frame.carry(Pose { origin: point(left, 0), along: point(1, 0) }).carry(in_window)
  if fits_whole { return [Piece.whole(@format, pose)] }

  edges = clip.edges_of(bay.corners.map(corner => corner - point(left, 0)))
  clip.parts_in(window, edges).filter_map(part => {
    Piece.cut(@format, pose, part.map(corner => in_window.to_inner(corner)))
  })
}
