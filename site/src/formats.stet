// A plan as it's saved, in the browser or in a file, and its results as a spreadsheet.
import csv
import json { Json }
import ./currents { is_outside_at }
import ./entries { Mistake, checked }
import ./figures { exact, trimmed }
import ./heating { kilojoules }
import ./plan { Coil, Plan, Row }
import ./ramps { End }
import ./report { Reading, Report }

// Unlike a Plan, this may hold anything, since it comes from outside.
pub data Saved { coils: List<Coil>, rows: List<Row> }
pub Saved is Json

pub fn Saved.new(plan: Plan) -> Saved { Saved { coils: plan.coils, rows: plan.rows } }

pub fn Saved.to_plan(self) -> Plan fails Mistake { checked(@coils, @rows) }

pub fn plan_file(plan: Plan) -> Text { json.pretty(json.encode(Saved(plan))) }

pub fn read_plan(text: Str) -> Plan fails Mistake {
  saved = json.decode<Saved>(text) catch error {
    fail Mistake { message: "It isn't a plan ({error})." }
  }

  saved.to_plan()
}

const results_headings: List<Text> = [
  "coil", "start_ms", "end_ms", "start_kA", "end_kA", "start_V", "end_V", "heat_so_far_kJ",
  "voltage", "heat", "current",
]

// Has a line for each coil in each interval.
pub fn results_file(plan: Plan, report: Report) -> Text {
  var writer = csv.Writer.for_people(',')
  writer.write_row(results_headings)
  for index, coil in plan.coils {
    for interval, line in report.readings {
      place: List<Text> = [
        coil.name,
        "{plan.rows[interval].time}",
        "{plan.rows[interval + 1].time}",
      ]
      writer.write_row(place + reading_cells(coil, line[index]))
    }
  }

  // Excel needs this mark to read the file as UTF-8.
  "\u{feff}{writer.take_text()}"
}

fn reading_cells(coil: Coil, reading: Reading) -> List<Text> {
  [
    exact(reading.ramp.current(:start)),
    exact(reading.ramp.current(:finish)),
    trimmed(reading.start_volts.to_fixed(3)),
    trimmed(reading.finish_volts.to_fixed(3)),
    trimmed(kilojoules(reading.heat).to_fixed(3)),
    if reading.is_over_voltage { "over" } else { "ok" },
    if reading.is_too_hot { "over" } else { "ok" },
    if End.all.any(end => is_outside_at(coil, reading.ramp, end)) { "over" } else { "ok" },
  ]
}
