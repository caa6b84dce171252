// The tables that the page can show, each as the plain text that's edited in it or copied from it.
import ./entries { Entry, Mistake, with_currents }
import ./figures { trimmed }
import ./plan { Plan, Row }

pub table Table | title: Str {
  currents      | "Currents"
}

pub fn Table.hint(self) -> Str {
  match self {
    :currents =>
      "Type target currents in kA. A blank follows a straight ramp, and is shown in gray."
  }
}

pub fn Table.headings(self, plan: Plan) -> List<Text> {
  names = plan.coils.map(coil => coil.name)
  match self {
    :currents => ["Time (ms)"] + names
  }
}

pub fn Table.texts(self, plan: Plan) -> List<List<Text>> {
  match self {
    // The empty line at the end is where a new time is typed.
    :currents => plan.rows.map(row_texts) + [List.filled(plan.coils.size + 1, Text(""))]
  }
}

fn row_texts(row: Row) -> List<Text> {
  ["{row.time}"]
    + row.currents.map(cell => if cell is some(current) { trimmed("{current}") } else { "" })
}

pub fn Table.entered(self, plan: Plan, entries: [Entry]) -> Plan fails Mistake {
  width = @headings(plan).size
  if entries.any(entry => entry.column >= width) {
    fail Mistake { message: "That has more columns than fit here, so nothing was pasted." }
  }

  match self {
    :currents => with_currents(plan, entries)
  }
}
