// Looks for a better position for the pattern whenever the design comes to rest, and offers it.
import icons { Icon }
import ./rules/design { Design }
import ./rules/geometry { Point }
import ./rules/score { Score }
import ./rules/suggestion { Suggestion }
import ./rules/survey { Survey, position_count }
import ./session

var latest_survey: Survey? = none

// The design that was last looked at, and the suggestion for it, if there is one.
var verdict: (Design, Suggestion?)? = none

live tally = if @latest_survey is some(found) and found.is_of(session.design) {
  found.tally()
} else {
  []
}

live is_settled = @verdict?.0 == session.design
live offer = if @is_settled and @verdict is some((_, found)) { found } else { none }

// A few positions are tried at a time, so that the page stays quick to answer. A turn ends
// early if they're slow, as they are when a large patio is cut back.
const trials_a_turn = 4
const turn_length = 12ms

task look_for_a_shift {
  run while session.drag is none
  restart on session.design

  await sleep(200ms)
  design = session.design
  var survey = if @latest_survey is some(earlier) and earlier.is_of(design) {
    earlier
  } else {
    Survey(design)
  }

  while not survey.is_finished() {
    start = Clock.monotonic()
    for _ in 0..trials_a_turn {
      survey.try_next()
      if Clock.monotonic() - start > turn_length { break }
    }

    @latest_survey = survey
    await sleep(5ms)
  }

  best = survey.best_near(design.shift) else design.shift
  @verdict = (design, Suggestion.of(design, best))
}

fn accept() {
  suggestion = @offer else return
  session.change(job => suggestion.apply(edit job.design))
}

// Such as "40 mm right and 25 mm up".
fn describe(slide: Point) -> Text {
  legs = [(slide.x.round(), "right", "left"), (slide.y.round(), "down", "up")]
  legs
    .filter(leg => leg.0 != 0.0)
    .map(
      ((
        length,
        forward,
        back,
      )) => "{length.abs().to_fixed(0)} mm {if length > 0.0 { forward } else { back }}"
    )
    .join(" and ")
}

// Names the first figure that falls, as in "14 cut-backs to 6".
fn describe_gain(before: Score, after: Score) -> Text {
  if after.slivers < before.slivers {
    "{before.slivers.with_noun("sliver", "slivers")} to {after.slivers}"
  } else if after.small_pieces < before.small_pieces {
    "{before.small_pieces.with_noun("small piece", "small pieces")} to {after.small_pieces}"
  } else {
    "{before.cut_backs.with_noun("cut-back", "cut-backs")} to {after.cut_backs}"
  }
}

fn describe_cost(extra_pavers: Int) -> Text {
  if extra_pavers == 0 { return "as many pavers as now" }
  "{extra_pavers.abs().with_noun("paver", "pavers")} {if extra_pavers > 0 { "more" } else { "fewer" }}"
}

pub view Advice() {
  live slivers = session.plan.slivers()

  <section class="advice">
    <h2>"Fewer slivers"</h2>
    <Histogram tally={@tally} now={@slivers}/>
    <p role="status" aria-busy={not @is_settled}>
      if @offer is some(suggestion) {
        "Slide the pattern {describe(suggestion.slide())} to go from "
        <strong>{describe_gain(suggestion.before, suggestion.after)}</strong>
        ". That uses {describe_cost(suggestion.extra_pavers)}."
      } else if @slivers == 0 {
        "There are no slivers on this plan."
      } else if @is_settled {
        "None of the {position_count} positions tried has fewer slivers. Another angle, border or curve might."
      } else if session.drag is not none {
        "Let go, and the pattern will be tried in {position_count} positions."
      } else {
        "Trying the pattern in {position_count} positions…"
      }
    </p>
    <button class="primary" disabled={@offer is none} on.click={accept()}>
      <Icon name={icons.move}/>
      "Shift the pattern"
    </button>
  </section>
}

// A bar for each number of slivers, as tall as the number of positions that gave it.
view Histogram(tally: [Int], now: Int) {
  fewest = min(tally.find_where(count => count > 0) else now, now)
  most = max(tally.size - 1, now)
  tallest = tally.max() else 0

  <figure class="histogram">
    <div class="bars">
      for slivers in fewest..=most {
        count = tally.get(slivers) else 0
        label =
          "{count.with_noun("position", "positions")} with {slivers.with_noun("sliver", "slivers")}"

        // Tab stops at one bar, and the arrow keys go along the rest.
        <div
          id="bar-{slivers}"
          role="img"
          aria-label={label}
          tabindex={if slivers == now { 0 } else { -1 }}
          class.is-now={slivers == now}
          class.is-better={slivers < now}
          data-tip={label}
          on.keydown.left.prevent={Window.focus("bar-{max(slivers - 1, fewest)}")}
          on.keydown.right.prevent={Window.focus("bar-{min(slivers + 1, most)}")}
        >
          <span style.height="{(100 * count).ceil_div(max(tallest, 1))}%"></span>
        </div>
      }
    </div>
    <figcaption>
      <span>{fewest}</span>
      "Slivers in each position tried"
      <span>{most}</span>
    </figcaption>
  </figure>
}
