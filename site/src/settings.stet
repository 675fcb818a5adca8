// The clerk's choices.
import ./edge
import ./entries { SizeField, WholeField }
import ./rules/border { Course }
import ./rules/cut_back { Cure }
import ./rules/design { Angle }
import ./rules/geometry { Bounds }
import ./rules/order { Colour }
import ./rules/pattern { Bond, Pattern, Shift }
import ./rules/piece { Format }
import ./rules/shapes { Shape }
import ./rules/siting
import ./session
import ./svg

const angles: List<Angle> = [0, 45, 90, 135]

pub view Settings() {
  <aside class="settings" aria-label="Settings">
    <ShapeSettings/>
    <PatternSettings/>
    <BorderSettings/>
    <CutBackSettings/>
    <PaverSettings/>
    <AllowanceSettings/>
  </aside>
}

fn start_from(shape: Shape) {
  edge.choose_nothing()
  session.change(job => siting.replace_outline(edit job.design, shape.outline()))
}

fn resize(width: F64, depth: F64) {
  design = siting.resized(session.design, width, depth) catch flaw { return edge.refuse(flaw) }
  session.change(job => job.design = design)
}

view ShapeSettings() {
  <fieldset>
    <legend>"Shape"</legend>
    <div class="tiles">
      for shape in Shape.all {
        <button on.click={start_from(shape)}><ShapePicture shape={shape}/>{shape.label}</button>
      }
    </div>
    if siting.paved_bounds(session.design) is some(paved) {
      <div class="fields">
        <SizeField
          label="Width (m)"
          millimetres={paved.width()}
          on.enter={resize(value, paved.height())}
        />
        <SizeField
          label="Depth (m)"
          millimetres={paved.height()}
          on.enter={resize(paved.width(), value)}
        />
      </div>
    }
    <label>
      <input
        type="checkbox"
        role="switch"
        checked={session.design.wall is not none}
        on.change={session.change(job => siting.set_wall(edit job.design, checked))}
      />
      "Against a house wall"
    </label>
  </fieldset>
}

view ShapePicture(shape: Shape) {
  curve = shape.outline().curve()

  <svg viewBox={svg.view_box(Bounds.of(curve))} aria-hidden="true"><path d={svg.path(curve)}/></svg>
}

view PatternSettings() {
  <fieldset>
    <legend>"Pattern"</legend>
    <div class="tiles">
      for bond in Bond.all {
        <button
          aria-pressed={session.design.bond == bond}
          on.click={session.change(job => job.design.bond = bond)}
        >
          <BondPicture bond={bond}/>
          {bond.label}
        </button>
      }
    </div>
    <div class="segmented" role="group" aria-label="Angle of the rows">
      for angle in angles {
        <button
          aria-pressed={session.design.angle == angle}
          on.click={session.change(job => job.design.angle = angle)}
        >
          "{angle}°"
        </button>
      }
    </div>
    <Colours
      label="Paving"
      chosen={session.supplies.colour}
      on.choose={session.change(job => job.supplies.colour = value)}
    />
  </fieldset>
}

view BondPicture(bond: Bond) {
  pattern = Pattern { bond, format: Format { length: 200, width: 100 }, shift: Shift {} }
  window = Bounds { left: 0, top: 0, right: 1230, bottom: 310 }
  slots = pattern.slots_in(window).map(slot => pattern.window(slot).grown(-7.0).corners())

  <svg viewBox={svg.view_box(window)} preserveAspectRatio="xMidYMid slice" aria-hidden="true">
    <path d={svg.paths(slots)}/>
  </svg>
}

view BorderSettings() {
  <fieldset>
    <legend>"Border course"</legend>
    <div class="segmented">
      for course in Course.all {
        <button
          aria-pressed={session.design.course == course}
          on.click={session.change(job => job.design.course = course)}
        >
          {course.label}
        </button>
      }
    </div>
    if session.design.course != :bare {
      <Colours
        label="Border"
        chosen={session.supplies.border_colour}
        on.choose={session.change(job => job.supplies.border_colour = value)}
      />
    }
  </fieldset>
}

view CutBackSettings() {
  <fieldset>
    <legend>"Cut back"</legend>
    <div class="segmented cures">
      for cure in Cure.all {
        <button
          aria-pressed={session.design.cut_back == cure}
          on.click={session.change(job => job.design.cut_back = cure)}
        >
          {cure.label}
        </button>
      }
    </div>
  </fieldset>
}

view Colours(label: Str, chosen: Colour, on.choose: Colour) {
  <div class="colours" role="group" aria-label="{label} colour">
    for colour in Colour.all {
      <button
        class="plain"
        data-colour={colour}
        aria-label="{label} in {colour.name}"
        aria-pressed={colour == chosen}
        on.click={on.choose(colour)}
      ></button>
    }
    <span class="muted">{chosen.label}</span>
  </div>
}

view PaverSettings() {
  <fieldset>
    <legend>"Paver"</legend>
    <div class="fields">
      <WholeField
        label="Long (mm)"
        current={session.design.format.length}
        on.enter={session.change(job => job.design.format.length = value)}
      />
      <WholeField
        label="Wide (mm)"
        current={session.design.format.width}
        on.enter={session.change(job => job.design.format.width = value)}
      />
      <WholeField
        label="In a pack"
        current={session.supplies.pack_size}
        on.enter={session.change(job => job.supplies.pack_size = value)}
      />
    </div>
  </fieldset>
}

view AllowanceSettings() {
  <fieldset>
    <legend>"Allowances"</legend>
    <div class="fields">
      <WholeField
        label="Saw cut (mm)"
        current={session.design.kerf}
        on.enter={session.change(job => job.design.kerf = value)}
      />
      <WholeField
        label="Sliver under (mm)"
        current={session.design.sliver_limit}
        on.enter={session.change(job => job.design.sliver_limit = value)}
      />
    </div>
    <div class="fields">
      <WholeField
        label="Spares (%)"
        current={session.supplies.spare_percent}
        on.enter={session.change(job => job.supplies.spare_percent = value)}
      />
      <WholeField
        label="Sub-base (mm)"
        current={session.supplies.base_depth}
        on.enter={session.change(job => job.supplies.base_depth = value)}
      />
    </div>
  </fieldset>
}
