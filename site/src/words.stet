// How measurements are written.

pub fn metres(millimetres: F64) -> Text { "{(millimetres / 1000.0).to_fixed(2)} m" }

pub fn square_metres(square_millimetres: F64) -> Text {
  "{(square_millimetres / 1e6).to_fixed(1)} m²"
}
