import ./drawn { Choices }
import ./patios { circle, kidney, outline_through, stock }
import ./shapes { Shape }

type Centimetres = Int where -100 <= it <= 1300

test "a resize is refused, or is right to the nearest centimetre" (
  shape: Shape,
  has_wall: Bool,
  width: Centimetres,
  depth: Centimetres,
) {
  var design = stock(shape)
  set_wall(edit design, has_wall)
  stretched = resized(design, F64(width * 10), F64(depth * 10)) catch _ { return }
  paved = paved_bounds(stretched) else panic("nothing is left")
  expect paved.width().is_near(F64(width * 10), 5.0)
    and paved.height().is_near(F64(depth * 10), 5.0)
}

test "every shape can be made as large as the limit" {
  for shape in Shape.all {
    paved = paved_bounds(resized(stock(shape), 12_000.0, 12_000.0))
    expect paved?.width().is_near(12_000.0, 2.0) == true
  }
}

// Here the wall crosses the widest part, so that each stretch changes what the next has to do.
test "a kidney against a wall settles on its width" {
  var design = kidney()
  set_wall(edit design, true)
  expect paved_bounds(resized(design, 3680.0, 3040.0))?.width().is_near(3680.0, 2.0) == true
  expect paved_bounds(resized(design, 5100.0, 5110.0))?.width().is_near(5100.0, 2.0) == true
}

test "resizing gives the size that was asked for" {
  for shape in Shape.all {
    bounds = resized(stock(shape), 7000.0, 4200.0).outline.bounds()
    expect bounds.width().is_near(7000.0, 2.0) and bounds.height().is_near(4200.0, 2.0)
  }

  expect resized(kidney(), 9000.0, 1000.0) fails Flaw.tight_bend
}

// Each round stretches this further behind the wall. Left to run, it takes over 10 GB.
test "a resize that runs away is refused" {
  handles = [
    (593, 932), (1329, -31), (2450, 650), (4142, 317), (4601, -87), (3850, 2850), (2259, 2341),
  ]
  outline = outline_through(handles)
  expect resized(Design { outline, wall: 2850 }, 1500.0, 800.0) fails Flaw.too_big
  expect resized(Design { ..circle(), wall: 2400 }, 2400.0, 12_000.0) fails Flaw.too_big
}

test "a drawn patio is resized to the nearest centimetre, or not at all, wherever its wall is" (
  choices: Choices,
  width: Centimetres,
  depth: Centimetres,
) {
  set_time_limit(4m)
  stretched = resized(choices.design(), F64(width * 10), F64(depth * 10)) catch _ { return }
  paved = paved_bounds(stretched) else panic("nothing is left")
  expect paved.width().is_near(F64(width * 10), 5.0)
    and paved.height().is_near(F64(depth * 10), 5.0)
}

test "a size is still right once two close handles have been rounded" {
  handles = [(326, 60), (656, 52), (2868, 1864), (2258, 3942)]
  paved = paved_bounds(resized(Design { outline: outline_through(handles) }, 3980.0, 4580.0))
  expect paved?.width().is_near(3980.0, 5.0) == true
}
