// The plan's main figures.
import ./rules/plan { Plan }
import ./session
import ./words { square_metres }

fn describe_cut_backs(plan: Plan) -> Text {
  made = plan.cut_backs.size.with_noun("cut-back leaves", "cut-backs leave")
  small = plan.small_pieces().with_noun("small piece", "small pieces")
  "{made} {plan.slivers().with_noun("sliver", "slivers")} and {small}."
}

pub view Figures() {
  slivers = session.plan.slivers()

  saved = session.plan.piece_count() - session.plan.paver_count()

  <section>
    <dl class="figures">
      <div><dt>"Area"</dt><dd>{square_metres(session.plan.area())}</dd></div>
      <div><dt>"Pavers used"</dt><dd>{session.plan.paver_count().with_commas()}</dd></div>
      <div><dt>"Cut pieces"</dt><dd>{session.plan.cut_count().with_commas()}</dd></div>
      <div class.has-slivers={slivers > 0}><dt>"Slivers"</dt><dd>{slivers.with_commas()}</dd></div>
    </dl>
    if session.plan.cure != :off { <p class="cured">{describe_cut_backs(session.plan)}</p> }
    <p class="saving">"Sharing pavers between cuts saves {saved.with_noun("paver", "pavers")}."</p>
  </section>
}
