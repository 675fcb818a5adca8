// Fields for numbers. An entry that's refused is explained, and the field goes back to what it was.
import json { Json }
import widgets/toasts

type Metres = Decimal(2)

fn refuse(reason: Str) { toasts.show(reason, kind: :warning) }

// Commas are allowed only between thousands, so that "2,5" isn't taken for 25.
fn whole_number(typed: Str) -> Int? {
  number = try typed.replace(",", "").to_int()
  if typed.has(',') and typed != number.with_commas() { none } else { number }
}

// T is a range of whole numbers, and its `where` has the sentence for one that's outside it.
pub view WholeField<T: Json + Shown + Copy + Owned>(label: Str, current: T, on.enter: T) {
  fn read(typed: Str) {
    number = whole_number(typed.trim()) else return refuse("{label} needs a whole number.")
    entry = json.decode<T>("{number}") catch problem { return refuse("{problem}") }
    on.enter(entry)
  }

  <label>
    {label}
    <input inputmode="numeric" value="{current}" on.change={read(value)}/>
  </label>
}

// It shows metres, and takes a point or a comma before the centimetres.
pub view SizeField(label: Str, millimetres: F64, on.enter: F64) {
  fn read(typed: Str) {
    entry = Metres.read(typed.trim().replace(",", "."))
      else return refuse("{label} needs a number of metres, such as 4.25.")

    on.enter(F64(entry.units) * 10.0)
  }

  metres = Metres.units((millimetres / 10.0).round().to_int_clamped())

  <label>
    {label}
    <input inputmode="decimal" value="{metres}" on.change={read(value)}/>
  </label>
}
