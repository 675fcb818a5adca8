// Outlines to start from.
import ./outline { Outline, Spot }

pub table Shape | label: Str {
  kidney        | "Kidney"
  circle        | "Circle"
  pebble        | "Pebble"
  peanut        | "Peanut"
}

fn Shape.handles(self) -> List<(Int, Int)> {
  match self {
    :kidney => [
      (0, 1450), (1150, 150), (2450, 650), (3750, 0), (4800, 1300), (3850, 2850), (1450, 3000),
    ]
    :circle => [(0, 1500), (1500, 0), (3000, 1500), (1500, 3000)]
    :pebble => [(0, 1700), (1300, 200), (3400, 300), (4200, 1900), (2100, 3100)]
    :peanut => [
      (0, 1500), (1400, 100), (3000, 750), (4400, 400), (5500, 1600), (4400, 2700), (3100, 2350),
      (1400, 2950),
    ]
  }
}

pub fn Shape.outline(self) -> Outline {
  Outline(@handles().map(((x, y)) => Spot { x, y })) catch _ { panic("a shape can't be paved") }
}
