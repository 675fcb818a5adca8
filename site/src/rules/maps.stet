// The maps that say where the cut pieces go.
import ./cutting { SawnPaver }
import ./geometry { Bounds, point }
import ./labels { Label, Subject }
import ./piece { Format }

pub data PieceMap { frame: Bounds, labels: List<Label> }

// The height of a piece's number, which has to be readable when a section fills the paper's width.
pub fn lettering(paver: Format) -> F64 { 0.4 * F64(paver.width.clamp(75, 120)) }

// The middle of a large patio has no cuts, and needs no map.
pub fn maps(patio: Bounds, pavers: [SawnPaver], lettering: F64) -> List<PieceMap> {
  subjects = pavers.flat_map(paver => paver.cuts().map(cut => Subject(cut, paver.is_border)))
  sections(patio.grown(1.0), 90.0 * lettering, 115.0 * lettering)
    .filter(section => subjects.any(it => section.grown(0.5).surrounds(it.home)))
    .map(section => {
      frame = section.grown(2.0 * lettering)
      shown = subjects.filter(it => section.grown(lettering).surrounds(it.home))

      // A phone rounds small lettering up a little.
      PieceMap { frame, labels: labels.place(shown, frame.grown(-0.1 * lettering), lettering) }
    })
}

// Splits bounds into equal sections that are no larger than this, in reading order.
fn sections(bounds: Bounds, widest: F64, tallest: F64) -> List<Bounds> {
  (columns, rows) = ((bounds.width() / widest).ceil(), (bounds.height() / tallest).ceil())
  size = point(bounds.width() / columns, bounds.height() / rows)
  var found = List<Bounds>()
  for row in 0..rows.to_int_clamped() {
    for column in 0..columns.to_int_clamped() {
      corner = point(bounds.left, bounds.top) + point(F64(column), F64(row)) * size
      found.push(Bounds.of([corner, corner + size]))
    }
  }

  found
}
