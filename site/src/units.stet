// The quantities that an engineer types. Each is an exact decimal, whose last place is chosen so
// that the circuit law needs no scaling: µΩ × A and nH × A ÷ ms are both microvolts.
//
// The ranges are wide enough for any tokamak, and keep every product within an i128.

pub const latest_time = 3_600_000
pub const longest_span = 2 * latest_time

// In milliseconds. A time may be negative, since coils are charged before the shot begins at 0.
pub type Time = Int where -latest_time <= it <= latest_time

// A length of time in milliseconds.
pub type Span = Int where 0 <= it <= longest_span

// The milliseconds between the ticks of a control system's clock.
pub const longest_tick = 1000
pub type Tick = Int where 1 <= it <= longest_tick

// A fraction, in tenths of a percent.
pub type Permille = Int where 0 <= it <= 1000

pub type Thousandths = Decimal(3)
pub type Millionths = Decimal(6)

pub type Kiloamps = Thousandths where -20_000 <= it <= 20_000
pub type ForwardKiloamps = Thousandths where 0 <= it <= 20_000
pub type ReverseKiloamps = Thousandths where -20_000 <= it <= 0
pub type Milliohms = Thousandths where 0 <= it <= 100_000
pub type Millihenries = Millionths where -1_000_000 <= it <= 1_000_000
pub type Volts = Thousandths where 0 <= it <= 1_000_000
pub type ReverseVolts = Thousandths where -1_000_000 <= it <= 0
pub type Kilojoules = Thousandths where 0 < it <= 1_000_000_000

// The largest Kiloamps and Milliohms, counted in their last places.
pub const most_amps = 20_000_000
pub const most_microhms = 100_000_000
