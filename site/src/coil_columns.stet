// The columns of the Coils table: their order, what each shows, and what may be typed in it.
import ./entries { read_decimal, refuse }
import ./figures { exact, exact_or_blank }
import ./plan { Coil, Name }
import ./units {
  ForwardKiloamps, Kilojoules, Milliohms, ReverseKiloamps, ReverseVolts, Thousandths, Volts,
}

pub table CoilColumn | heading: Str {
  coil_name          | "Coil"
  resistance         | "Resistance (mΩ)"
  highest_voltage    | "Highest voltage (V)"
  heat_limit         | "Heat limit (kJ)"
  lowest_voltage     | "Lowest voltage (V)"
  lowest_current     | "Lowest current (kA)"
  highest_current    | "Highest current (kA)"
}

// What's edited or copied, which is empty for a rating that was left blank.
pub fn CoilColumn.text_for(self, coil: Coil) -> Text {
  match self {
    :coil_name => coil.name
    :resistance => exact(coil.resistance)
    :highest_voltage => exact(coil.max_voltage)
    :heat_limit => exact(coil.max_heat)
    :lowest_voltage => exact_or_blank(coil.min_voltage)
    :lowest_current => exact_or_blank(coil.min_current)
    :highest_current => exact_or_blank(coil.max_current)
  }
}

// What a blank stands for, which is none in a column that can't be left blank.
pub fn CoilColumn.meaning_of_blank(self, coil: Coil) -> Text? {
  match self {
    :coil_name | :resistance | :highest_voltage | :heat_limit => none
    :lowest_voltage => exact(coil.lowest_voltage())
    :lowest_current | :highest_current => "no limit"
  }
}

pub fn CoilColumn.set(self, edit coil: Coil, text: Str) {
  match self {
    :coil_name =>
      coil.name = Name.of(text.trim()) else refuse("A coil needs a short name, such as PF4.")
    :resistance => coil.resistance =
      Milliohms.of(read_rating(text)) else refuse("A resistance is from 0 to 100000 mΩ.")
    :highest_voltage => coil.max_voltage =
      Volts.of(read_rating(text)) else refuse_end("highest voltage", "0 to 1000000 V")
    :heat_limit => coil.max_heat =
      Kilojoules.of(read_rating(text)) else refuse("A limit is above 0, up to 1e9 kJ.")
    :lowest_voltage if text.is_blank() => coil.min_voltage = none
    :lowest_voltage => coil.min_voltage =
      ReverseVolts.of(read_rating(text)) else refuse_end("lowest voltage", "-1000000 to 0 V")
    :lowest_current if text.is_blank() => coil.min_current = none
    :lowest_current => coil.min_current =
      ReverseKiloamps.of(read_rating(text)) else refuse_end("lowest current", "-20000 to 0 kA")
    :highest_current if text.is_blank() => coil.max_current = none
    :highest_current => coil.max_current =
      ForwardKiloamps.of(read_rating(text)) else refuse_end("highest current", "0 to 20000 kA")
  }
}

fn read_rating(text: Str) -> Thousandths {
  read_decimal<Thousandths>(text) else refuse("That number is far too large.")
}

fn refuse_end(rating: Str, bounds: Str) -> never {
  refuse("A range has to include zero, and a {rating} is from {bounds}.")
}
