// The parts of the laying plan that say where the patio goes.
import fields
import extra/data_table { column }
import ./annotations { Dimensions, House, Key }
import ./paving { Paving, Ties }
import ./rules/geometry { Point }
import ./rules/setting_out
import ./session
import ./svg

live strings = session.plan.bounds()
live pegs = setting_out.pegs(session.design)
live first_paver = setting_out.first_paver(session.plan)

pub view Overview() {
  unit = max(@strings.width(), @strings.height()) / 115.0
  frame = @strings.grown(10.5 * unit)

  <figure class="overview">
    <svg
      role="img"
      aria-label="The whole patio"
      viewBox={svg.view_box(frame)}
      font-size={2.0 * unit}
      stroke-width={0.15 * unit}
    >
      if session.design.wall is some(level) { <House level={level} unit={unit}/> }
      <Paving/>
      <Ties share={0.4}/>
      <path
        class="string"
        d="M{@strings.left} {frame.bottom}V{frame.top}M{frame.left} {@strings.top}H{frame.right}"
      />
      <Dimensions bounds={@strings} unit={unit} gap={6.5}/>
      for i, peg in @pegs key i {
        tag = peg + outward_at(peg) * (2.8 * unit)
        <circle class="peg" cx={peg.x} cy={peg.y} r={0.55 * unit}/>
        <text class="tag" x={tag.x} y={tag.y}>"P{i + 1}"</text>
      }
      if @first_paver is some(paver) {
        corner = paver.pose.origin
        <path class="first-paver" d={svg.path(paver.ring())}/>
        <circle class="peg" cx={corner.x} cy={corner.y} r={0.55 * unit}/>
      }
    </svg>
    <figcaption><Key marks_cut_backs={session.design.cut_back != :off}/></figcaption>
  </figure>
}

// The way out of the patio from a point on its edge, which is where there's room for a label.
fn outward_at(place: Point) -> Point {
  curve = session.design.outline.curve()
  nearest =
    List.filled_by(curve.size, i => i).min_by(i => geometry.distance(curve[i], place)) else 0
  (curve[nearest] - geometry.around(curve, nearest + 1)).perpendicular().normalize_or_zero()
}

fn describe(place: Point) -> Text {
  (across, down) = setting_out.measure(place, @strings)
  "{across} mm across and {down} mm down"
}

pub view SettingOut() {
  <section class="pair setting-out">
    <div>
      <h3>"Setting out"</h3>
      <ol>
        <li>
          "Run two string lines at right angles, as dashed on the plan. Measure across from the left one, and down from the top one."
        </li>
        <li>
          "Put in the pegs, and lay a hose through them to find the edge. Dig out, compact the sub-base, and spike the edging down."
        </li>
        if session.design.course != :bare { <li>"Lay the border clockwise from P1."</li> }
        if @first_paver is some(paver) {
          corners = paver.ring()
          <li class="start">
            "Start the pattern with the dark paver. Its dotted corner is {describe(corners[0])}, and that long side ends {describe(corners[1])}. The count of slivers depends on this."
          </li>
        }
        <li>
          "Lay the whole pavers outward from there, and then the cut pieces. Check each gap before you cut for it."
          if not session.cut_backs.is_empty() {
            " Leave room for the cut-backs that are listed below."
          }
        </li>
      </ol>
    </div>
    <PegTable/>
  </section>
}

data Peg { name: Text, across: Int, down: Int }
Peg is fields.Fields

view PegTable() {
  live rows = List.filled_by(@pegs.size, i => {
    (across, down) = setting_out.measure(@pegs[i], @strings)
    Peg { name: "P{i + 1}", across, down }
  })

  live columns = [
    column("name", "Peg", sortable: false),
    column("across", "Across (mm)", sortable: false, numeric: true),
    column("down", "Down (mm)", sortable: false, numeric: true),
  ]
  live table = data_table.table(@rows, peg => peg.name, @columns, data_table.Query {
    page_size: max(@rows.size, 1),
  })

  <data_table.Table table={@table} label="Pegs" cards={false} class="pegs"/>
}
