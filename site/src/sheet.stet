// The laying plan, which the customer takes away on paper.
import locale
import storage
import ./order_table { OrderTable }
import ./rules/order
import ./rules/piece { joint, thinnest_piece }
import ./session
import ./sheet_cuts { CutBackList, CuttingList }
import ./sheet_maps { PieceMaps }
import ./sheet_setting_out { Overview, SettingOut }
import ./summary { Figures }

live customer = storage.slot("customer", Text())

pub view Sheet() {
  var today = locale.local_date(Clock.now())

  task date_each_printout {
    loop {
      await Window.wait_for(["beforeprint"])
      @today = locale.local_date(Clock.now())
    }
  }

  <article class="sheet light shows-cuts">
    <header>
      <div>
        <h2>"Laying plan"</h2>
        <p class="specification">{specification()}</p>
      </div>
      <label>
        "Customer"
        <input autocomplete="off" value={@customer.value} on.input={@customer.set(value)}/>
      </label>
      // A field hides whatever doesn't fit in it, so on paper the name is plain text.
      <p class="printed-name">"Customer" <span>{@customer.value}</span></p>
      if @today is some(day) { <time>{locale.date(day)}</time> }
    </header>
    if session.plan.patio.is_empty() {
      <p class="empty">"The patio is all behind the wall, so there's nothing to lay."</p>
    } else {
      <Overview/>
      <div class="pair">
        <section><h3>"Order"</h3><OrderTable/></section>
        <section><h3>"In short"</h3><Figures/><Assumptions/></section>
      </div>
      <SettingOut/>
      <CutBackList/>
      <PieceMaps/>
      <CuttingList/>
    }
  </article>
}

fn specification() -> Text {
  design = session.design
  border = if design.course == :bare { "no border" } else { "a {design.course.name} border" }
  paver = design.paver()
  "{design.bond.label} at {design.angle}° with {border}, in {paver.length} × {paver.width} mm pavers"
}

view Assumptions() {
  <ul class="assumptions">
    <li>
      "Joints are {joint} mm. A gap too narrow for a {thinnest_piece} mm piece is filled with sand."
    </li>
    <li>
      "A sliver is a piece under {session.design.sliver_limit} mm across, all over or at a waist. The saw cut is {session.design.kerf} mm."
    </li>
    <li>
      "The sub-base is {session.supplies.base_depth} mm deep at {order.base_density.with_commas()} kg/m³, and spreads {order.base_spread} mm past the edging."
    </li>
    <li>
      "The bed is {order.bed_depth} mm deep and the joints {order.joint_depth} mm, with sand at {order.sand_density.with_commas()} kg/m³."
    </li>
    <li>
      "The edging has a spike every {order.spike_spacing} mm and at each end. There's none along a wall."
    </li>
  </ul>
}
