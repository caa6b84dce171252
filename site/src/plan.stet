// A plan is all that the engineer types: the coils, their couplings, and the table of currents.
// Only this file can change one, so the claims on Plan hold everywhere on the page.
import ./units {
  ForwardKiloamps, Kiloamps, Kilojoules, Millihenries, Milliohms, Permille, ReverseKiloamps,
  ReverseVolts, Span, Thousandths, Time, Volts, latest_time,
}

// The whole plan is checked again at every edit, so its size has a limit.
pub const max_coils = 40
pub const max_rows = 500

pub type Name = Text where not it.is_blank() and it.size <= 24

// `couplings` is the coil's row of the coupling table, in which its own place has its inductance.
// A rating that was left blank is none. By their types, the ratings' ranges include zero.
pub data Coil {
  name: Name,
  resistance: Milliohms,
  max_voltage: Volts,
  max_heat: Kilojoules,
  couplings: List<Millihenries>,
  min_voltage: ReverseVolts? = none,
  min_current: ReverseKiloamps? = none,
  max_current: ForwardKiloamps? = none,
}

pub fn Coil.lowest_voltage(self) -> ReverseVolts {
  claim result.units == if @min_voltage is some(typed) { typed.units } else { -@max_voltage.units }

  @min_voltage else -@max_voltage
}

// `currents` has a place for each coil, which is none where it was left blank.
pub data Row { time: Time, currents: List<Kiloamps?> }

pub type Refusal =
  | out_of_order(earlier: Time, later: Time)
  | not_mirrored(first: Text, second: Text)
  | same_name(Text)
  | negative_inductance(Text)
  | no_voltage(Text)
  | misshapen

pub fn Refusal.message(self) -> Text {
  match self {
    :out_of_order(earlier, later) =>
      "Times must strictly increase, so {later} ms can't follow {earlier} ms."
    :not_mirrored(first, second) =>
      "The coupling of {first} and {second} has to be the same both ways."
    :same_name(name) => "Two coils can't both be called {name}."
    :negative_inductance(name) => "{name}'s own inductance can't be negative."
    :no_voltage(name) =>
      "{name}'s lowest and highest voltage can't both be 0. A blank lowest is minus the highest."
    :misshapen =>
      "A plan has 1 to {max_coils} coils and 2 to {max_rows} times, with a cell for each."
  }
}

// Interval k runs from row k to row k + 1.
pub type Plan { pub readonly coils: List<Coil>, pub readonly rows: List<Row> }
  claim has_shape(@coils, @rows)
  claim times_increase(@rows)
  claim is_mirrored(@coils)
  claim names_differ(@coils)
  claim has_no_negative_inductance(@coils)
  claim have_voltage(@coils)

fn has_shape(coils: [Coil], rows: [Row]) -> Bool {
  1 <= coils.size <= max_coils
    and 2 <= rows.size <= max_rows
    and coils.all(coil => coil.couplings.size == coils.size)
    and rows.all(row => row.currents.size == coils.size)
}

spec fn times_increase(rows: [Row]) -> Bool {
  every later in 0..rows.size {
    every earlier in 0..later { rows[earlier].time < rows[later].time }
  }
}

spec fn is_mirrored(coils: [Coil]) -> Bool {
  every a in 0..coils.size {
    every b in 0..a { coils[a].couplings.get(b) == coils[b].couplings.get(a) }
  }
}

spec fn names_differ(coils: [Coil]) -> Bool {
  every a in 0..coils.size {
    every b in 0..a { coils[a].name != coils[b].name }
  }
}

spec fn has_no_negative_inductance(coils: [Coil]) -> Bool {
  every own, coil in coils { own >= coil.couplings.size or coil.couplings[own] >= 0 }
}

spec fn have_voltage(coils: [Coil]) -> Bool {
  every coil in coils { coil.lowest_voltage() < coil.max_voltage }
}

pub fn Plan.new(take coils: List<Coil>, take rows: List<Row>) -> Plan {
  claim succeeds
    == (has_shape(coils, rows)
      and times_increase(rows)
      and is_mirrored(coils)
      and names_differ(coils)
      and has_no_negative_inductance(coils)
      and have_voltage(coils))
  claim if succeeds { result.coils == coils and result.rows == rows }

  if not has_shape(coils, rows) { fail Refusal.misshapen }
  for row in 1..rows.size {
    (earlier, later) = (rows[row - 1].time, rows[row].time)
    if later <= earlier { fail Refusal.out_of_order(earlier, later) }
  }

  for a, coil in coils {
    if coil.couplings[a] < 0 { fail Refusal.negative_inductance(coil.name) }
    if coil.lowest_voltage() == coil.max_voltage { fail Refusal.no_voltage(coil.name) }
    for b in 0..a {
      if coil.name == coils[b].name { fail Refusal.same_name(coil.name) }
      if coil.couplings[b] != coils[b].couplings[a] {
        fail Refusal.not_mirrored(coils[b].name, coil.name)
      }
    }
  }

  Plan { coils, rows }
}

pub fn Plan.interval_count(self) -> Size { @rows.size - 1 }

pub fn Plan.length(self, interval: Size) -> Span {
  require interval < @interval_count()

  @rows[interval + 1].time - @rows[interval].time
}

// This is |M| ÷ √(L₁L₂), which is at most 1 for any real pair of coils.
pub fn Plan.coupling_strength(self, first: Size, second: Size) -> F64 {
  mutual = F64(@coils[first].couplings[second]).abs()
  if mutual == 0.0 { return 0.0 }
  mutual
    / (F64(@coils[first].couplings[first]) * F64(@coils[second].couplings[second])).abs().sqrt()
}

// Such a pair is allowed, since it comes up while a table is half typed, but it's probably a slip.
pub fn Plan.impossible_pair(self) -> (Name, Name)? {
  for second, coil in @coils {
    for first in 0..second {
      if @coupling_strength(first, second) > 1.000001 { return (@coils[first].name, coil.name) }
    }
  }

  none
}

// The longest stretch that keeps the last row within the times that a plan can have.
pub fn Plan.room(self) -> Span {
  claim every row in @rows { row.time + result <= latest_time }
  claim any row in @rows { row.time + result == latest_time }

  latest_time - @rows[@rows.size - 1].time
}

pub fn Plan.stretched(self, interval: Size, extra: Span) -> Plan {
  require interval < @interval_count() and extra <= @room()
  claim result.coils == @coils and result.rows.size == @rows.size
  claim every at, row in @rows {
    result.rows[at].time == row.time + (if at > interval { extra } else { 0 })
  }

  claim every at, row in @rows { result.rows[at].currents == row.currents }

  // The rest of the experiment is never hurried, or slowed, to pay for the stretch.
  claim every other in 0..@interval_count() {
    other == interval or result.length(other) == @length(other)
  }

  rows = List.filled_by(@rows.size, at => {
    Row { ..@rows[at], time: @rows[at].time + (if at > interval { extra } else { 0 }) }
  })

  Plan { coils: @coils, rows }
}

// It's rounded to the nearest amp, as an entry is.
fn scale_current(current: Kiloamps, scale: Permille) -> Kiloamps {
  claim -500 <= 1000 * result.units - current.units * scale <= 500

  Thousandths.units(current.units * scale).div(1000, :half_up)
}

// Scales one coil's typed currents. Its blanks stay blank.
pub fn Plan.scaled(self, coil: Size, scale: Permille) -> Plan {
  require coil < @coils.size
  claim result.coils == @coils and result.rows.size == @rows.size
  claim every at, row in @rows {
    result.rows[at].time == row.time and every other, cell in row.currents {
      if other == coil and cell is some(current) {
        result.rows[at].currents[other] == scale_current(current, scale)
      } else {
        result.rows[at].currents[other] == cell
      }
    }
  }

  rows = @rows.map(row => {
    var currents = row.currents
    if row.currents[coil] is some(current) { currents[coil] = scale_current(current, scale) }
    Row { time: row.time, currents }
  })

  Plan { coils: @coils, rows }
}
