// What's drawn inside each table's cells.
import extra/data_table/cells { Cell }
import ./draft
import ./figures { trimmed }

pub view CoilName(coil: Size) {
  <span class="name coil-{coil % 8}">{draft.plan.coils[coil].name}</span>
}

pub view Heading(column: Size, text: Str) {
  if column == 0 { {text} } else { <CoilName coil={column - 1}/> <small>"kA"</small> }
}

pub view Contents(cell: Cell, text: Str) {
  if cell.line == draft.plan.rows.size {
    <div class="value implied">
      if cell.column == 0 { "Add a time…" }
    </div>
  } else if cell.column == 0 {
    <div class="value figure">{text}</div>
  } else {
    <Current row={cell.line} coil={cell.column - 1} typed={text}/>
  }
}

view Current(row: Size, coil: Size, typed: Str) {
  reading = draft.report.readings[max(row - 1, 0)][coil]
  current = reading.ramp.current(if row == 0 { :start } else { :finish })

  <div class="value" class.implied={typed.is_empty()}>
    <span class="figure">{trimmed("{current}")}</span>
  </div>
}
