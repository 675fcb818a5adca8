// What to buy for a plan.
import json { Json }
import math { pi }
import ./packs { Amount, PackSize, Purchase }
import ./plan { Plan }
import ./wall { Run }

pub table Colour | label: Str {
  buff           | "Buff"
  terracotta     | "Terracotta"
  brindle        | "Brindle"
  silver         | "Silver"
  charcoal       | "Charcoal"
}

pub Colour is Json

pub type SparePercent = Int where 0 <= it <= 25, "Allow 0 to 25% for spares."
pub type BaseDepth = Int where 50 <= it <= 300, "A sub-base is 50 to 300 mm deep."

// The choices that change the order, and leave the plan as it is.
pub data Supplies {
  colour: Colour = :buff,
  border_colour: Colour = :charcoal,
  pack_size: PackSize = 100,
  spare_percent: SparePercent = 5,
  base_depth: BaseDepth = 100,
}

pub Supplies is Json

// `counted` is the number that the plan uses, and the purchase adds the spares.
pub data PaverLine { colour: Colour, counted: Int, purchase: Purchase }

// The pavers of one colour that a plan uses.
spec fn pavers_used(plan: Plan, supplies: Supplies, colour: Colour) -> Int {
  (if colour == supplies.colour { plan.field.pavers.size } else { 0 })
    + (if colour == supplies.border_colour { plan.border.pavers.size } else { 0 })
}

// There's a line for each colour, so a border that matches the field comes out of the same packs.
pub fn paver_lines(plan: Plan, supplies: Supplies) -> List<PaverLine> {
  // Whatever the colour, enough is bought for the plan and the spares.
  claim every colour: Colour {
    result.sum(line => if line.colour == colour {
      line.purchase.packs * supplies.pack_size
    } else {
      0
    }) * 100 >= pavers_used(plan, supplies, colour) * (100 + supplies.spare_percent)
  }

  // The lines add up to the pavers that the plan is said to use.
  claim result.sum(line => line.counted) == plan.paver_count()

  // Each line is in the clerk's size of pack, and its spares are rounded up to a whole paver.
  claim every line in result {
    line.purchase.pack_size == supplies.pack_size
      and 0
        <= (line.purchase.needed - line.counted) * 100 - line.counted * supplies.spare_percent
        < 100
  }

  // No colour is ordered twice, and one pack fewer wouldn't be enough.
  claim every colour: Colour { result.count(line => line.colour == colour) <= 1 }
  claim every line in result {
    line.counted == pavers_used(plan, supplies, line.colour)
      and (line.purchase.packs - 1) * supplies.pack_size * 100
        < line.counted * (100 + supplies.spare_percent)
  }

  (field, border) = (plan.field.pavers.size, plan.border.pavers.size)
  if supplies.colour == supplies.border_colour {
    return [paver_line(supplies.colour, field + border, supplies)]
  }

  field_line = paver_line(supplies.colour, field, supplies)
  if border == 0 {
    [field_line]
  } else {
    [field_line, paver_line(supplies.border_colour, border, supplies)]
  }
}

fn paver_line(colour: Colour, counted: Size, supplies: Supplies) -> PaverLine {
  claim result.colour == colour and result.counted == counted
  claim result.purchase.pack_size == supplies.pack_size
  claim 0 <= (result.purchase.needed - counted) * 100 - counted * supplies.spare_percent < 100
  claim result.purchase.packs * supplies.pack_size * 100 >= counted * (100 + supplies.spare_percent)
  claim (result.purchase.packs - 1) * supplies.pack_size * 100
    < counted * (100 + supplies.spare_percent)

  with_spares = (counted * (100 + supplies.spare_percent)).ceil_div(100)
  PaverLine { colour, counted, purchase: Purchase(with_spares, supplies.pack_size) }
}

pub table Material | label: Str        | unit: Str | pack: Str  | packs: Str  | pack_size: PackSize {
  edging           | "Flexible edging" | " m"      | "length"   | "lengths"   | 2
  spikes           | "Edging spikes"   | ""        | "box"      | "boxes"     | 50
  sub_base         | "Type 1 sub-base" | " kg"     | "bulk bag" | "bulk bags" | 850
  bedding          | "Sharp sand"      | " kg"     | "bulk bag" | "bulk bags" | 850
  jointing         | "Jointing sand"   | " kg"     | "bag"      | "bags"      | 25
}

// These are in millimetres. The sub-base spreads past the edging, so that the spikes bite into it.
pub const spike_spacing = 300
pub const base_spread = 150
pub const bed_depth = 30
pub const joint_depth = 60

// These are in kilograms for each cubic metre, once it has been compacted.
pub const base_density = 2100
pub const sand_density = 1700

// Whether this much of a material, in its own unit, will do the job.
spec fn Material.is_enough(self, amount: Int, plan: Plan, supplies: Supplies) -> Bool {
  match self {
    :edging => amount * 1000 >= rounded_up(plan.edging_length())
    :spikes => amount >= plan.edging.sum(run => spikes_for(run))
    :sub_base => fills(amount, base_density, rounded_up(base_area(plan)) * supplies.base_depth)
    :bedding => fills(amount, sand_density, rounded_up(plan.area()) * bed_depth)
    :jointing => fills(amount, sand_density, rounded_up(joint_area(plan)) * joint_depth)
  }
}

spec fn fills(weight: Int, density: Int, cubic_millimetres: Int) -> Bool {
  weight * 1_000_000_000 >= cubic_millimetres * density
}

pub fn Material.purchase(self, plan: Plan, supplies: Supplies) -> Purchase {
  claim result.pack_size == @pack_size

  // What's said to be needed is the least whole amount that's enough.
  claim @is_enough(result.needed, plan, supplies)
    and not @is_enough(result.needed - 1, plan, supplies)

  // The packs that are bought are enough, and one fewer wouldn't be.
  claim @is_enough(result.packs * @pack_size, plan, supplies)
  claim not @is_enough((result.packs - 1) * @pack_size, plan, supplies)

  needed = match self {
    :edging => rounded_up(plan.edging_length()).ceil_div(1000)
    :spikes => plan.edging.sum(run => spikes_for(run))
    :sub_base => kilograms(base_area(plan), supplies.base_depth, base_density)
    :bedding => kilograms(plan.area(), bed_depth, sand_density)
    :jointing => kilograms(joint_area(plan), joint_depth, sand_density)
  }

  Purchase(needed, @pack_size)
}

// A length or an area in whole millimetres, so that the arithmetic after it is exact.
fn rounded_up(measure: F64) -> Amount {
  claim F64(result) == measure.ceil() and measure <= F64(result)

  measure.ceil().to_int(0, 1_000_000_000) else panic("a measure is out of range")
}

// Each run is spiked by itself, and one that stops at a wall needs a spike at both ends.
fn spikes_for(run: Run) -> Int {
  // That's the fewest spikes that leave no gap wider than their spacing.
  spec gaps = if run.is_loop { result } else { result - 1 }
  claim (gaps - 1) * spike_spacing < rounded_up(run.length) <= gaps * spike_spacing

  rounded_up(run.length).ceil_div(spike_spacing) + if run.is_loop { 0 } else { 1 }
}

fn kilograms(area: F64, depth: Int, density: Int) -> Int {
  (rounded_up(area) * depth * density).ceil_div(1_000_000_000)
}

// A band round a closed curve covers the curve's length times the band's width, and one disc more.
fn base_area(plan: Plan) -> F64 {
  spread = F64(base_spread)
  plan.area() + plan.edging_length() * spread + F64(plan.patio.size) * pi * spread * spread
}

// Sand fills whatever the pieces leave, which includes a border's fanned joints and any thin gap.
fn joint_area(plan: Plan) -> F64 {
  stone =
    plan.field.pieces.sum(piece => piece.area()) + plan.border.pieces.sum(piece => piece.area())
  max(plan.area() - stone, 0.0)
}
