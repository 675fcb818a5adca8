import ./drawn { Choices }
import ./geometry { point }
import ./pattern { Bond }
import ./plan { Plan }
import ./shapes { Shape }
import ./suggestion { Suggestion }

fn finished(design: Design) -> Survey {
  var survey = Survey(design)
  while not survey.is_finished() { survey.try_next() }
  survey
}

fn suggest(design: Design) -> Suggestion? {
  Suggestion.of(design, try finished(design).best_near(design.shift))
}

test "a survey counts the slivers that each position's full plan has" {
  design = Design { outline: Shape.circle.outline(), course: :stretcher, wall: 85 }
  survey = finished(design)
  expect survey.trials.size == 180 and survey.tally().sum() == 180
  expect Set.of(survey.trials.map(trial => trial.shift)).size == 180
  for trial in survey.trials {
    expect trial.slivers == Plan(Design { ..design, shift: trial.shift }).slivers()
  }
}

test "the suggestion is the best position, and after it there's nothing to suggest" {
  for bond in Bond.all {
    var design = Design { outline: Shape.kidney.outline(), bond, shift: Shift { along: 900 } }
    offer = suggest(design) else panic("nothing was suggested")
    expect offer.slivers_after == finished(design).tally().find_where(count => count > 0)
    expect offer.slide().length() < 170.0
    offer.apply(edit design)
    expect Plan(design).slivers() == offer.slivers_after
    expect suggest(design) is none
  }
}

test "a row of slivers along a wall is slid away" {
  design = Design { outline: Shape.circle.outline(), wall: 1520, bond: :brick, angle: 0 }
  offer = suggest(design) else panic("nothing was suggested")
  expect offer.slivers_before - offer.slivers_after >= 12
}

test "a suggestion for an earlier design does nothing" {
  design = Design { outline: Shape.kidney.outline() }
  offer = suggest(design) else panic("nothing was suggested")
  var later = Design { ..design, angle: 90 }
  offer.apply(edit later)
  expect later == Design { ..design, angle: 90 }
}

test "a survey outlasts a shift, and no other change" {
  design = Design { outline: Shape.circle.outline() }
  expect Survey(design).is_of(Design { ..design, shift: Shift { along: 7 } })
  expect not Survey(design).is_of(Design { ..design, sliver_limit: 31 })
}

test "a slide is described as it looks on the plan, whichever way the rows run" {
  design = Design { outline: Shape.circle.outline(), wall: 1520, bond: :brick, angle: 180 }
  worst = finished(design).trials.max_by(trial => trial.slivers) else panic("no trials")
  shift = Shift { along: worst.shift.along + 10, across: worst.shift.across + 40 }
  offer = Suggestion.of(Design { ..design, shift: worst.shift }, shift)
  expect offer?.slide().map(F64.round) == point(-10, -40)
}

test "on a drawn patio, a survey's counts are those of the full plans" (choices: Choices) {
  set_time_limit(4m)
  design = choices.design()
  var survey = Survey(design)
  for _ in 0..3 { survey.try_next() }
  for trial in survey.trials {
    expect trial.slivers == Plan(Design { ..design, shift: trial.shift }).slivers()
  }
}

test "a shift that leaves as many slivers, or more, isn't offered" {
  design = Design { outline: Shape.circle.outline() }
  worst = finished(design).trials.max_by(trial => trial.slivers) else panic("no trials")
  expect worst.slivers > Plan(design).slivers()
  expect Suggestion.of(design, worst.shift) is none and Suggestion.of(design, design.shift) is none
}
