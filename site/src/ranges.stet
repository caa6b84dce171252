// The range that a voltage or a heat has to stay in, and how a figure stands against it. The floats
// here are for figures and drawings, and never decide a verdict.
import ./figures { against, exact }
import ./plan { Coil }
import ./units { Thousandths }

// Two floats that should be equal can differ in their last bits. This is more volts or kilojoules
// than that, and less than any figure shows.
pub const least_difference = 1e-9

pub data Range { lowest: Thousandths, highest: Thousandths }

pub fn voltage_range(coil: Coil) -> Range {
  Range { lowest: coil.lowest_voltage(), highest: coil.max_voltage }
}

pub fn heat_range(coil: Coil) -> Range { Range { lowest: 0, highest: coil.max_heat } }

pub fn Range.is_symmetric(self) -> Bool { F64(@lowest) == -F64(@highest) }

// Like the next, it has no sign.
pub fn Range.larger_limit(self) -> F64 { max(-F64(@lowest), F64(@highest)) }

// The limit on the value's own side. Zero is on neither, and gets the larger.
pub fn Range.limit_for(self, value: F64) -> F64 {
  if value == 0.0 { return @larger_limit() }
  if value < 0.0 { F64(@lowest).abs() } else { F64(@highest) }
}

// How far outside the value is, which is negative if it's inside.
pub fn Range.excess(self, value: F64) -> F64 { max(F64(@lowest) - value, value - F64(@highest)) }

pub fn Range.figure(self, value: F64) -> Text {
  against(value, @limit_for(value), scale: @larger_limit())
}

// A sign only matters where the limits are unequal.
pub fn Range.size_figure(self, value: F64) -> Text {
  @figure(if @is_symmetric() { value.abs() } else { value })
}

pub fn Range.text(self) -> Text {
  if @is_symmetric() { "±{exact(@highest)}" } else { "{exact(@lowest)} to {exact(@highest)}" }
}

test "a figure has the places that its larger limit calls for, and more near its own" {
  expect [-10.0, -8.004, 8.004, 12.04].map(volts => Range { lowest: -8, highest: 12 }.figure(volts))
    == ["-10.0", "-8.004", "8.0", "12.04"]
  expect [-75.0, -0.0002, 0.0].map(volts => Range { lowest: 0, highest: 300 }.figure(volts))
    == ["-75.0", "-0.0002", "0.0"]
}
