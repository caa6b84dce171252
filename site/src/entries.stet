// Turns what's typed or pasted into a new plan. A batch of entries is taken whole or not at all.
import extra/data_table/cells { Block }
import ./plan { Coil, Plan, Row }
import ./units { Kiloamps, Thousandths, Time }

// The text for one cell of a table.
pub data Entry { line: Size, column: Size, text: Text }

// Says what's wrong in a sentence for the person who typed it.
pub data Mistake { message: Text }

pub fn refuse(message: Str) -> never { fail Mistake { message } }

// Lays pasted cells over a table. A single value fills the block, and any more go in from its
// corner.
pub fn spread(values: [List<Text>], block: Block) -> List<Entry> {
  var entries = List<Entry>()
  if values is [[text]] {
    for line in block.top..=block.bottom {
      for column in block.left..=block.right { entries.push(Entry { line, column, text }) }
    }
  } else {
    for down, texts in values {
      for across, text in texts {
        entries.push(Entry { line: block.top + down, column: block.left + across, text })
      }
    }
  }

  entries
}

// A comma is refused, since 1,500 could be either of two numbers.
fn read_number(text: Str) -> F64 {
  if text.is_blank() { fail Mistake { message: "This cell needs a number." } }
  if text.trim().replace("−", "-").to_float() is some(number) and number.is_finite() {
    return number
  }

  fail Mistake { message: "“{text.trim().first_bytes(30)}” isn't a number such as -1250.5." }
}

// Places beyond the type's own are rounded, since a spreadsheet's formulas produce them.
pub fn read_decimal<D: Decimal>(text: Str) -> D? {
  number = read_number(text)
  rounded = try D.from_float(number, :half_up)
  if rounded.units == 0 and number != 0.0 {
    fail Mistake { message: "{text.trim()} is too small to keep. Check its unit, or type 0." }
  }

  rounded
}

fn read_time(text: Str) -> Time {
  number = read_number(text)
  if number != number.floor() {
    fail Mistake { message: "A time is a whole number of milliseconds." }
  }

  if number.to_int() is some(whole) and Time.of(whole) is some(time) { return time }
  fail Mistake { message: "A time has to be within an hour of zero, which is 3600000 ms." }
}

fn read_current(text: Str) -> Kiloamps? {
  if text.is_blank() { return none }
  if read_decimal<Thousandths>(text) is some(number) and Kiloamps.of(number) is some(current) {
    return current
  }

  fail Mistake { message: "A current has to be from -20000 to 20000 kA." }
}

spec fn has_entry(entries: [Entry], line: Int, column: Int) -> Bool {
  any entry in entries { entry.line == line and entry.column == column }
}

spec fn keeps_other_cells(before: [Row], after: [Row], entries: [Entry]) -> Bool {
  after.size >= before.size and every line, row in before {
    (after[line].time == row.time or has_entry(entries, line, 0))
      and after[line].currents.size == row.currents.size
      and every coil, cell in row.currents {
        after[line].currents[coil] == cell or has_entry(entries, line, coil + 1)
      }
  }
}

// Column 0 has the times, and each later one is a coil. A time on the line after the last adds a
// row.
pub fn with_currents(plan: Plan, entries: [Entry]) -> Plan fails Mistake {
  claim if succeeds {
    result.coils == plan.coils and keeps_other_cells(plan.rows, result.rows, entries)
  }

  var rows = plan.rows
  for entry in entries {
    if entry.line >= rows.size {
      if entry.text.is_blank() { continue }
      if entry.column > 0 or entry.line > rows.size {
        fail Mistake { message: "A new row needs a time before it can have currents." }
      }

      rows.push(Row { time: read_time(entry.text), currents: List.filled(plan.coils.size, none) })
    } else if entry.column == 0 {
      rows[entry.line].time = read_time(entry.text)
    } else {
      rows[entry.line].currents[entry.column - 1] = read_current(entry.text)
    }
  }

  checked(plan.coils, rows)
}

// Every plan that a person types, pastes or opens comes through here.
pub fn checked(take coils: List<Coil>, take rows: List<Row>) -> Plan {
  Plan(coils, rows) catch refusal { fail Mistake { message: refusal.message() } }
}
