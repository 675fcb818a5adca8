// The maps that say where the cut pieces go.
import ./cutting { Cut, SawnPaver }
import ./geometry { Bounds, Point, centroid }
import ./piece { Format }
import ./setting_out

// A piece's number. It's turned clockwise about its middle, and has a line if it's off its piece.
// That runs from the number to the piece.
pub data Label { cut: Cut, middle: Point, degrees: F64 = 0.0, line: (Point, Point)? = none }

pub data PieceMap { frame: Bounds, labels: List<Label> }

// A piece's name has to fit on it, and still be readable when a section fills the paper's width.
pub fn lettering(paver: Format) -> F64 { 0.4 * F64(paver.width.clamp(75, 120)) }

// The middle of a large patio has no cuts, and needs no map.
pub fn maps(patio: Bounds, pavers: [SawnPaver], lettering: F64) -> List<PieceMap> {
  labels = pavers
    .flat_map(paver => paver.cuts())
    .map(cut => Label { cut, middle: centroid(cut.piece.ring()) })
  setting_out.sections(patio.grown(1.0), 90.0 * lettering, 115.0 * lettering)
    .filter(section => labels.any(label => section.grown(0.5).surrounds(label.middle)))
    .map(section => PieceMap {
      frame: section.grown(2.0 * lettering),
      labels: labels.filter(label => section.grown(lettering).surrounds(label.middle)),
    })
}
