// The tables that the page can show, each as the plain text that's edited in it or copied from it.
import extra/data_table/cells { Cell }
import ./coil_columns { CoilColumn }
import ./coil_entries { with_coils, with_couplings }
import ./entries { Entry, Mistake, with_currents }
import ./figures { exact, exact_or_blank }
import ./gauge { gauge_for }
import ./plan { Coil, Plan, Row }
import ./ranges { voltage_range }
import ./report { Limit, Report }
import ./wording { interval_name }

pub table Table | title: Str {
  currents      | "Currents"
  voltages      | "Voltages"
  heating       | "Heating"
  coils         | "Coils"
  couplings     | "Couplings"
}

pub const not_editable = "These figures are calculated. To change them, edit the currents."

pub fn Table.is_calculated(self) -> Bool { self is :voltages | :heating }

pub fn Table.hint(self) -> Str {
  match self {
    :currents =>
      "Type target currents in kA. A blank follows a straight ramp, and is shown in gray."
    :voltages => "Each supply's voltage at the start and the end of each interval, with every coupling included."
    :heating => "The heat that each coil has gathered by the end of each interval, with no cooling."
    :coils => "Name each coil, and give its resistance and limits. A blank lowest voltage is minus the highest, and a blank current limit is no limit."
    :couplings => "Type or paste inductances in mH, with each coil's own on the diagonal. An entry also sets its mirror."
  }
}

pub fn Table.headings(self, plan: Plan) -> List<Text> {
  names = plan.coils.map(coil => coil.name)
  match self {
    :currents => ["Time (ms)"] + names
    :voltages | :heating => ["Interval (ms)"] + names
    :coils => CoilColumn.all.map(column => column.heading)
    :couplings => ["Coil"] + names
  }
}

// What's written after a coil's name, at the top of its column.
pub fn Table.unit(self, coil: Coil) -> Text {
  match self {
    :currents => "kA"
    :voltages => "{voltage_range(coil).text()} V"
    :heating => "≤ {exact(coil.max_heat)} kJ"
    :coils => ""
    :couplings => "mH"
  }
}

// A row of currents stands for the interval that leads up to it, and the first row for the first.
pub fn Table.interval_at(self, line: Size) -> Size? {
  match self {
    :currents => max(line - 1, 0)
    :voltages | :heating => line
    :coils | :couplings => none
  }
}

pub fn Table.texts(self, plan: Plan, report: Report) -> List<List<Text>> {
  match self {
    // The empty line at the end is where a new time is typed.
    :currents => plan.rows.map(row_texts) + [List.filled(plan.coils.size + 1, Text(""))]
    :voltages => result_texts(plan, report, :voltage)
    :heating => result_texts(plan, report, :heat)
    :coils => plan.coils.map(coil => CoilColumn.all.map(column => column.text_for(coil)))
    :couplings =>
      plan.coils.map(coil => [Text(coil.name)] + coil.couplings.map(mutual => exact(mutual)))
  }
}

fn result_texts(plan: Plan, report: Report, limit: Limit) -> List<List<Text>> {
  List.filled_by(plan.interval_count(), interval => {
    var texts: List<Text> = [interval_name(plan, interval)]
    for coil, reading in report.readings[interval] {
      texts.push(gauge_for(plan.coils[coil], reading, limit).figure())
    }

    texts
  })
}

fn row_texts(row: Row) -> List<Text> {
  ["{row.time}"] + row.currents.map(cell => exact_or_blank(cell))
}

pub fn Table.entered(self, plan: Plan, entries: [Entry]) -> Plan fails Mistake {
  width = @headings(plan).size
  if entries.any(entry => entry.column >= width) {
    fail Mistake { message: "That has more columns than fit here, so nothing was pasted." }
  }

  match self {
    :currents => with_currents(plan, entries)
    :voltages | :heating => fail Mistake { message: not_editable }
    :coils => with_coils(plan, entries)
    :couplings => with_couplings(plan, entries)
  }
}

// How many cells are read before this one, in a table that ends at `last`.
spec fn reading_place(cell: Cell, last: Cell) -> Int { cell.line * (last.column + 1) + cell.column }

// Where Tab or Shift+Tab goes, which is none if it leaves the table.
pub fn after_tab(cell: Cell, last: Cell, is_backward: Bool) -> Cell? {
  require cell.line <= last.line and cell.column <= last.column
  claim (result is none) == (cell == if is_backward { Cell { line: 0, column: 0 } } else { last })
  claim if result is some(next) {
    next.line <= last.line
      and next.column <= last.column
      and reading_place(next, last) - reading_place(cell, last) == if is_backward { -1 } else { 1 }
  }

  if is_backward {
    if cell.column > 0 { return Cell { ..cell, column: cell.column - 1 } }
    if cell.line > 0 { return Cell { line: cell.line - 1, column: last.column } }
  } else {
    if cell.column < last.column { return Cell { ..cell, column: cell.column + 1 } }
    if cell.line < last.line { return Cell { line: cell.line + 1, column: 0 } }
  }

  none
}
