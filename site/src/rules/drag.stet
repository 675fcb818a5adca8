// What pulling on a part of the drawing does to a design.
import ./design { Design }
import ./geometry { Point, Ring, heading }
import ./outline { Flaw, Spot }
import ./pattern { Shift }

// An adder is the + after a handle. It moves nothing, and has to be swapped for a new handle first.
pub type Grip = handle(Size) | adder(Size) | wall | pattern

// A curve that was asked for, and can't be paved.
pub data Refusal { flaw: Flaw, curve: Ring }

pub type Drag {
  pub readonly grip: Grip,
  pub readonly start: Design,
  pub readonly design: Design,
  pub readonly refusal: Refusal? = none,
  pub readonly pull: Point = Point.zero(),
}

pub fn Drag.new(grip: Grip, design: Design) -> Drag { Drag { grip, start: design, design } }

// `pull` is how far the pointer has come since the drag began.
pub fn Drag.move(edit self, pull: Point) {
  @pull = pull
  match @grip {
    :handle(position) => @move_handle(position, @start.outline.handles[position].point() + pull)
    :adder(_) => {}
    :wall => @design.wall = @start.wall.map(level => wall_near(@start, F64(level) + pull.y))
    :pattern => {
      slide = @start.shift.offset() + pull.rotate(heading(-@start.radians()))
      @design.shift = Shift.near(@start.pattern().shortest(slide))
    }
  }
}

// A handle that's pulled too far goes as much of the way as it can.
fn Drag.move_handle(edit self, position: Size, target: Point) {
  flaw = @place_handle(position, target) else {
    @refusal = none
    return
  }

  var wanted = copy @design.outline.handles
  wanted[position] = Spot.near(target)
  @refusal = Refusal {
    flaw,
    curve: if flaw == :crowded { [] } else { outline.curve_through(wanted) },
  }

  var too_far = target
  for _ in 0..5 {
    half_way = @design.outline.handles[position].point().mix(too_far, 0.5)
    if @place_handle(position, half_way) is not none { too_far = half_way }
  }
}

// Moves the handle, or else says why it can't go there.
fn Drag.place_handle(edit self, position: Size, place: Point) -> Flaw? {
  @design.outline = @design.outline.with_handle_at(position, place) catch flaw { return flaw }
  none
}

// A wall stays close enough to the patio to touch it, and always leaves some of it.
pub fn wall_near(design: Design, level: F64) -> outline.Coordinate {
  bounds = design.outline.bounds()
  outline.to_coordinate(level.clamp(bounds.top, bounds.bottom - 600.0))
}
