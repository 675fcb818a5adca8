// Finds room on a map for each cut piece's number.
import math { tau }
import ./cutting { Cut }
import ./geometry { Bounds, Point, Ring, around, depth_in, distance, encloses, heading, point }
import ./patch { Patch }

// A piece to number. `home` is a spot that's well inside it, where the number goes if there's room.
pub data Subject { cut: Cut, is_border: Bool, ring: Ring, home: Point }

pub fn Subject.new(cut: Cut, is_border: Bool) -> Subject {
  ring = cut.piece.ring()
  Subject { cut, is_border, home: home_in(ring), ring }
}

// A piece that curves round a hollow may not hold its own centre of gravity. But some three corners
// in a row always make a triangle that's inside it.
fn home_in(ring: [Point]) -> Point {
  centre = geometry.centroid(ring)
  if depth_in(ring, centre) >= 2.0 { return centre }
  middles =
    List.filled_by(ring.size, i => (around(ring, i - 1) + ring[i] + around(ring, i + 1)) / 3.0)
  (middles + [centre]).max_by(spot => depth_in(ring, spot)) else panic("there are no spots")
}

// A piece's number. It's turned clockwise about its middle, and has a line if it's off its piece.
// That runs from the number to the piece.
pub data Label { cut: Cut, middle: Point, degrees: F64 = 0.0, line: (Point, Point)? = none }

// A map that's being numbered. `size` is the height of the lettering, and `taken` has the patches
// that each subject has so far.
data Numbering { subjects: [Subject], frame: Bounds, size: F64, taken: List<List<Patch>> }

// Gives each subject a label that's inside the frame and clear of the rest.
pub fn place(subjects: [Subject], frame: Bounds, size: F64) -> List<Label> {
  var labels = subjects.map(it => Label { cut: it.cut, middle: it.home })
  at_home = subjects.map(it => it.patch(it.home, 0.0, size))
  crowded = List.filled_by(subjects.size, i => i).filter(i => {
    not at_home[i].is_inside(frame) or at_home.count(other => other.overlaps(at_home[i])) > 1
  })

  // Until a piece has its number, its home is kept clear, so that a line to it can be seen.
  var numbering = Numbering { subjects, frame, size, taken: at_home.map(patch => [patch]) }
  for i in crowded { numbering.taken[i] = [Patch.dot(subjects[i].home, size)] }

  // Small pieces go first, since a large one has more room for its number to give way.
  for i in crowded.sorted_by(i => geometry.area(subjects[i].ring)) {
    numbering.taken[i] = []
    labels[i] = numbering.label_for(subjects[i])
    numbering.taken[i].push(subjects[i].patch(labels[i].middle, labels[i].degrees, size))
    if labels[i].line is some((from, to)) {
      numbering.taken[i] += [Patch.line(from, to, size), Patch.dot(to, size)]
    }
  }

  labels
}

// What a number that's off its piece has to keep clear of besides the others, from best to worst.
// `reach` is how far from the piece it may go for that, in heights of the lettering.
table Berth      | avoids_pieces: Bool | has_clear_line: Bool | reach: F64 {
  open_ground    | true                | true                 | 4.0
  on_a_neighbour | false               | true                 | 5.0
  anywhere       | false               | false                | 150.0
}

fn Numbering.label_for(self, subject: Subject) -> Label {
  if @on_the_piece(subject) is some(label) { return label }
  for berth in Berth.all {
    if @beside_the_piece(subject, berth) is some(label) { return label }
  }

  panic("the map has no room for a number")
}

fn Numbering.on_the_piece(self, subject: Subject) -> Label? {
  spots = subject.spots(@size)
  others = @patches_near(subject.home, distance(subject.home, spots[spots.size - 1]))
  for degrees in subject.turns() {
    middle = spots.first_where(spot => @has_room(subject.patch(spot, degrees, @size), others))
      else continue
    return Label { cut: subject.cut, middle, degrees }
  }

  none
}

// Tries ever wider circles round the piece's home, half a letter's height apart.
fn Numbering.beside_the_piece(self, subject: Subject, berth: Berth) -> Label? {
  home = subject.home
  for circle in 3..=(2.0 * berth.reach).to_int_clamped() {
    radius = F64(circle) * @size / 2.0
    others = @patches_near(home, radius)
    for degrees in subject.turns() {
      for step in 0..6 * circle {
        middle = home + heading(tau * F64(step) / F64(6 * circle)) * radius
        patch = subject.patch(middle, degrees, @size)
        if patch.overlaps(Patch.dot(home, @size)) or not @has_room(patch, others) { continue }
        line = Patch.line(middle, home, @size)
        if berth.has_clear_line and others.any(other => other.overlaps(line)) { continue }
        if berth.avoids_pieces and @subjects.any(it => encloses(it.ring, middle)) { continue }
        return Label {
          cut: subject.cut,
          middle,
          degrees,
          line: (subject.line_start(patch, @size), home),
        }
      }
    }
  }

  none
}

// All that could be in the way of a number whose middle is within `radius` of the spot. No number
// reaches three times its height from its middle.
fn Numbering.patches_near(self, spot: Point, radius: F64) -> List<Patch> {
  @taken.flat_map(patches => {
    patches.filter(it => distance(it.middle, spot) < radius + 3.0 * @size + it.half.length())
  })
}

fn Numbering.has_room(self, patch: Patch, others: [Patch]) -> Bool {
  patch.is_inside(@frame) and not others.any(other => other.overlaps(patch))
}

// Places for a number's middle that are plainly on the piece, the nearest to its home first.
fn Subject.spots(self, size: F64) -> List<Point> {
  least_depth = 0.6 * min(size, depth_in(@ring, @home))
  step = size / 4.0
  var spots: List<Point> = [@home]
  for along in 1..=(F64(@cut.piece.format.length) / step).to_int_clamped() {
    for across in 1..=(F64(@cut.piece.format.width) / step).to_int_clamped() {
      spot = @cut.piece.pose.to_outer(point(F64(along), F64(across)) * step)
      if depth_in(@ring, spot) >= least_depth { spots.push(spot) }
    }
  }

  spots.sorted_by(spot => distance(spot, @home))
}

// The ways that the number may be turned, the best first. One with no B is never stood on end,
// where 68 could be read as 89.
fn Subject.turns(self) -> List<F64> {
  if not @is_border { return [0.0, -45.0, 45.0] }
  along_paver = geometry.turn(point(1, 0), @cut.piece.pose.along).to_degrees()
  [along_paver, 0.0, along_paver + 90.0].map(degrees => (degrees + 90.0).floor_mod(180.0) - 90.0)
}

// The room that the number needs with its white rim, in the widest of the browsers' lettering.
fn Subject.patch(self, middle: Point, degrees: F64, size: F64) -> Patch {
  half = point(0.7 * F64(@cut.name.size) + 0.25, 1.3) * (size / 2.0)
  Patch { middle, along: heading(degrees.to_radians()), half }
}

// Where the line leaves a number that has this patch. It touches even the narrowest lettering.
fn Subject.line_start(self, patch: Patch, size: F64) -> Point {
  way = @home - patch.middle
  half = point(0.5 * F64(@cut.name.size), 0.9) * (size / 2.0)
  patch.middle
    + way / max(patch.along.dot(way).abs() / half.x, patch.along.cross(way).abs() / half.y)
}
