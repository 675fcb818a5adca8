import ./cut_back { Cure }
import ./drawn { Choices }
import ./geometry { point }
import ./patios { circle, kidney }
import ./pattern { Bond }
import ./plan { Plan }
import ./suggestion { Suggestion }

fn finished(design: Design) -> Survey {
  var survey = Survey(design)
  while not survey.is_finished() { survey.try_next() }
  survey
}

fn suggest(design: Design) -> Suggestion? {
  Suggestion.of(design, try finished(design).best_near(design.shift))
}

test "a survey counts the slivers that each position's full plan has" {
  design = Design { ..circle(), course: :stretcher, wall: 85 }
  survey = finished(design)
  expect survey.trials.size == 180 and survey.tally().sum() == 180
  expect Set.of(survey.trials.map(trial => trial.shift)).size == 180
  for trial in survey.trials {
    expect trial.score.slivers == Plan(Design { ..design, shift: trial.shift }).slivers()
  }
}

test "the suggestion is the best position, and after it there's nothing to suggest" {
  for bond in Bond.all {
    var design = Design { ..kidney(), bond, shift: Shift { along: 900 } }
    offer = suggest(design) else panic("nothing was suggested")
    expect offer.after.slivers == finished(design).tally().find_where(count => count > 0)
    expect offer.slide().length() < 170.0
    offer.apply(edit design)
    expect Plan(design).slivers() == offer.after.slivers
    expect suggest(design) is none
  }
}

test "a row of slivers along a wall is slid away" {
  design = Design { ..circle(), wall: 1520, bond: :brick, angle: 0 }
  offer = suggest(design) else panic("nothing was suggested")
  expect offer.before.slivers - offer.after.slivers >= 12
}

test "a suggestion for an earlier design does nothing" {
  design = kidney()
  offer = suggest(design) else panic("nothing was suggested")
  var later = Design { ..design, angle: 90 }
  offer.apply(edit later)
  expect later == Design { ..design, angle: 90 }
}

test "a survey outlasts a shift, and no other change" {
  design = circle()
  expect Survey(design).is_of(Design { ..design, shift: Shift { along: 7 } })
  expect not Survey(design).is_of(Design { ..design, sliver_limit: 31 })
}

test "a slide is described as it looks on the plan, whichever way the rows run" {
  design = Design { ..circle(), wall: 1520, bond: :brick, angle: 180 }
  worst = finished(design).trials.max_by(trial => trial.score.slivers) else panic("no trials")
  shift = Shift { along: worst.shift.along + 10, across: worst.shift.across + 40 }
  offer = Suggestion.of(Design { ..design, shift: worst.shift }, shift)
  expect offer?.slide().map(F64.round) == point(-10, -40)
}

test "on a drawn patio, a survey's counts are those of the full plans" (choices: Choices) {
  set_time_limit(4m)
  design = choices.design()
  var survey = Survey(design)
  for _ in 0..3 { survey.try_next() }
  for trial in survey.trials {
    plan = Plan(Design { ..design, shift: trial.shift })
    expect trial.score.slivers == plan.slivers() and trial.score == plan.score()
  }
}

test "a shift that leaves as many slivers, or more, isn't offered" {
  design = circle()
  worst = finished(design).trials.max_by(trial => trial.score.slivers) else panic("no trials")
  expect worst.score.slivers > Plan(design).slivers()
  expect Suggestion.of(design, worst.shift) is none and Suggestion.of(design, design.shift) is none
}

test "with cut-backs, the best position is that of the full plans, and nothing beats it" {
  set_time_limit(2m)
  cut_back = each(Cure.slivers, Cure.small_pieces)
  var design = Design { ..circle(), wall: 1500, cut_back }
  figures = finished(design).trials.map(trial => {
    plan = Plan(Design { ..design, shift: trial.shift })
    expect trial.score == plan.score()
    small = if cut_back == :slivers { 0 } else { plan.small_pieces() }
    (plan.slivers(), small, plan.cut_backs.size)
  })

  offer = suggest(design) else panic("nothing was suggested")
  expect figures.min() == (offer.after.slivers, offer.after.small_pieces, offer.after.cut_backs)
  offer.apply(edit design)
  expect suggest(design) is none
}

test "a shift that saves cut-backs or small pieces isn't offered if it leaves more slivers" {
  shift = Shift { along: 1, across: -53 }
  design = Design { ..kidney(), shift, cut_back: :small_pieces }
  now = Plan(design).score()
  tempting = finished(design).trials.filter(trial => {
    trial.score.slivers > now.slivers and trial.score.small_pieces < now.small_pieces
  })

  expect not tempting.is_empty()
  expect tempting.all(trial => Suggestion.of(design, trial.shift) is none)
}
