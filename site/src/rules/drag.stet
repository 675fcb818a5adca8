// What pulling on a part of the drawing does to a design.
import ./design { Design }
import ./geometry { Point, Ring, heading }
import ./outline { Flaw, Spot }
import ./pattern { Shift }

pub type Grip = handle(Size) | wall | pattern

// A curve that was asked for, and can't be paved.
pub data Refusal { flaw: Flaw, curve: Ring }

// `slide` is how far the pattern has been pulled, to the right and down the plan.
pub type Drag {
  pub readonly start: Design,
  pub readonly design: Design,
  pub readonly refusal: Refusal? = none,
  pub readonly slide: Point = Point.zero(),
}

pub fn Drag.new(design: Design) -> Drag { Drag { start: design, design } }

// `pull` is how far the pointer has come since the drag began.
pub fn Drag.move(edit self, grip: Grip, pull: Point) {
  match grip {
    :handle(position) => @move_handle(position, @start.outline.handles[position].point() + pull)
    :wall => @design.wall = @start.wall.map(level => wall_near(@start, F64(level) + pull.y))
    :pattern => {
      @slide = pull
      offset = @start.shift.offset() + pull.rotate(heading(-@start.radians()))
      @design.shift = Shift.near(@start.pattern().shortest(offset))
    }
  }
}

// A handle that's pulled too far goes as much of the way as it can.
fn Drag.move_handle(edit self, position: Size, target: Point) {
  flaw = @place_handle(position, target) else {
    @refusal = none
    return
  }

  var wanted = copy @design.outline.handles
  wanted[position] = Spot.near(target)
  @refusal = Refusal {
    flaw,
    curve: if flaw == :crowded { [] } else { outline.curve_through(wanted) },
  }

  var too_far = target
  for _ in 0..5 {
    half_way = @design.outline.handles[position].point().mix(too_far, 0.5)
    if @place_handle(position, half_way) is not none { too_far = half_way }
  }
}

// Moves the handle, or else says why it can't go there.
fn Drag.place_handle(edit self, position: Size, place: Point) -> Flaw? {
  @design.outline = @design.outline.with_handle_at(position, place) catch flaw { return flaw }
  none
}

// A wall stays close enough to the patio to touch it, and always leaves some of it.
pub fn wall_near(design: Design, level: F64) -> outline.Coordinate {
  bounds = design.outline.bounds()
  outline.to_coordinate(level.clamp(bounds.top, bounds.bottom - 600.0))
}
