// What's drawn inside each table's cells.
import icons { Icon }
import extra/data_table/cells { Cell }
import ./coil_colors { color_of }
import ./coil_columns { CoilColumn }
import ./currents { is_typed_outside }
import ./draft
import ./gauge { Gauge, gauge_for }
import ./plan { Coil }
import ./ranges { voltage_range }
import ./report { Check, Limit, Reading }
import ./selection
import ./wording { current_figure }

pub view CoilName(coil: Size) {
  <span class="name coil-{color_of(coil)}">{draft.plan.coils[coil].name}</span>
}

pub view LimitIcon(limit: Limit) {
  <span class="mark mark-{limit.name}" role="img" aria-label="Over its {limit.name} limit">
    match limit {
      :current => <Icon name={icons.gauge}/>
      :voltage => <Icon name={icons.zap}/>
      :heat => <Icon name={icons.flame}/>
    }
  </span>
}

pub view Heading(column: Size, text: Str) {
  if column == 0 or selection.open_table is :coils {
    <span class.rating={column > 0}>{text}</span>
  } else {
    <CoilName coil={column - 1}/>
    <small>{selection.open_table.unit(draft.plan.coils[column - 1])}</small>
  }
}

pub view Contents(cell: Cell, text: Str) {
  table = selection.open_table

  if table is :currents and cell.line == draft.plan.rows.size {
    <div class="value implied">
      if cell.column == 0 { "Add a time…" }
    </div>
  } else if cell.column > 0 and table.interval_at(cell.line) is some(interval) {
    coil = draft.plan.coils[cell.column - 1]
    reading = draft.report.readings[interval][cell.column - 1]
    match table {
      :voltages => <Voltages coil={coil} reading={reading}/>
      :heating => <Heating gauge={gauge_for(coil, reading, :heat)}/>
      else => <Current
        check={Check.of_current(cell.line, cell.column - 1)}
        reading={reading}
        is_blank={text.is_empty()}
        is_outside={is_typed_outside(draft.plan, cell.column - 1, cell.line)}
      />
    }
  } else if table is :couplings and cell.column > 0 {
    <Coupling first={cell.line} second={cell.column - 1} text={text}/>
  } else if table is :coils | :couplings and cell.column == 0 {
    <div class="value figure"><CoilName coil={cell.line}/></div>
  } else if table is :coils and text.is_empty() {
    meaning = CoilColumn.all[cell.column].meaning_of_blank(draft.plan.coils[cell.line])
    <div class="value implied">{meaning else panic("this column can't be left blank")}</div>
  } else {
    <div class="value figure">{text}</div>
  }
}

// A row has the marks of the interval that leads up to it, so the first has only its current's.
view Current(check: Check, reading: Reading, is_blank: Bool, is_outside: Bool) {
  is_over = not check.is_first_row and (reading.is_over_voltage or reading.is_too_hot)

  <div class="value" class.implied={is_blank} class.over={is_over or is_outside}>
    if is_outside { <LimitIcon limit={:current}/> }
    if is_over and reading.is_over_voltage { <LimitIcon limit={:voltage}/> }
    if is_over and reading.is_too_hot { <LimitIcon limit={:heat}/> }
    <span class="figure">{current_figure(check, reading)}</span>
  </div>
}

// The tighter two coils are coupled, the darker their cell.
view Coupling(first: Size, second: Size, text: Str) {
  strength = if first == second { 0.0 } else { draft.plan.coupling_strength(first, second) }

  <div
    class="value figure"
    class.mutual={first != second}
    style.background-color="rgb(60 140 220 / {min(strength, 1.0) * 50.0}%)"
  >
    {text}
  </div>
}

view Voltages(coil: Coil, reading: Reading) {
  range = voltage_range(coil)

  <Metered gauge={gauge_for(coil, reading, :voltage)}>
    "{range.figure(reading.start_volts)} → {range.figure(reading.finish_volts)}"
  </Metered>
}

view Heating(gauge: Gauge) { <Metered gauge={gauge}>{gauge.figure()}</Metered> }

// The bar along the bottom fills the cell at the limit.
view Metered(gauge: Gauge, children: view()) {
  <div class="value metered" class.over={gauge.is_over}>
    if gauge.is_over { <LimitIcon limit={gauge.limit}/> }
    <span class="figure">children()</span>
    <span class="meter" style.width="{gauge.fullness() * 100.0}%"></span>
  </div>
}
