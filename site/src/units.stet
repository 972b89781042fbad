// The rules measure in decimeters, and the player sees meters.

// Rounds up to the centimeter, so that a gap that's just too wide never reads as "1.00 m".
pub fn gap_width(decimeters: F64) -> Text {
  centimeters = (decimeters * 10.0 - 1e-9).ceil().abs()
  "{(centimeters / 100.0).to_fixed(2)} m"
}

expect gap_width(10.0) == "1.00 m" and gap_width(10.001) == "1.01 m" and gap_width(0.0) == "0.00 m"

pub fn meters(decimeters: Int) -> Text { "{(F64(decimeters) / 10.0).to_fixed(1)} m" }
