// The order, as the customer reads it.
import fields
import extra/data_table { column }
import ./rules/order { Material, PaverLine }
import ./rules/packs { Purchase }
import ./session

data Line { item: Text, needed: Text, packs: Text, contents: Text }
Line is fields.Fields

live lines = order.paver_lines(session.plan, session.supplies).map(line => paver_line(line))
  + Material.all.map(
    material => material_line(material, material.purchase(session.plan, session.supplies))
  )

fn paver_line(line: PaverLine) -> Line {
  spares = line.purchase.needed - line.counted
  Line {
    item: "{line.colour.label} pavers",
    needed: "{line.counted.with_commas()} on the plan + {spares.with_noun("spare", "spares")}",
    packs: line.purchase.packs.with_noun("pack", "packs"),
    contents: line.purchase.bought().with_noun("paver", "pavers"),
  }
}

fn material_line(material: Material, purchase: Purchase) -> Line {
  Line {
    item: material.label,
    needed: "{purchase.needed.with_commas()}{material.unit} needed",
    packs: purchase.packs.with_noun(material.pack, material.packs),
    contents: "of {purchase.pack_size}{material.unit}",
  }
}

pub view OrderTable() {
  live columns = [
    column("item", "Item", sortable: false),
    column("packs", "Buy", sortable: false, numeric: true),
  ]
  live table = data_table.table(@lines, line => line.item, @columns)

  <data_table.Table table={@table} label="Order" cards={false} class="order">
    view cell(line, field) {
      if field == "item" {
        <span>{line.item}</span>
        <small>{line.needed}</small>
      } else {
        <strong>{line.packs}</strong>
        <small>{line.contents}</small>
      }
    }
  </data_table.Table>
}
