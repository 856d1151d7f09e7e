// The published files and the list of faults, as CSV.
import csv
import ./calendar
import ./daily { Row }
import ./history { Revision }
import ./ledger { Rows }
import ./screening { Fault }

// Station names come from the feed, so the writer stops a spreadsheet from running one.
fn new_writer() -> csv.Writer { csv.Writer.for_people(',', line_ending: :lf) }

// One line for each day, by station and then date.
pub fn flows(rows: Rows) -> Text {
  var writer = new_writer()
  writer.write_row(["station", "date", "flow_m3s", "quality", "source"])
  for (id, date) in rows.keys().sorted() {
    writer.write_row([id, "{date}"] + cells(rows[(id, date)]))
  }

  writer.take_text()
}

// One line for each revised day, by revision and then station and date.
pub fn revised(revisions: [Revision]) -> Text {
  var writer = new_writer()
  writer.write_row([
    "revision", "revised_on", "station", "date", "old_flow_m3s", "old_quality", "old_source",
    "flow_m3s", "quality", "source",
  ])
  for index, revision in revisions {
    for day in revision.days.sorted_by(each => (each.station[..], each.date)) {
      heading: List<Text> = ["{index + 1}", "{revision.made_on}", day.station, "{day.date}"]
      writer.write_row(heading + cells_or_blanks(day.before) + cells_or_blanks(day.after))
    }
  }

  writer.take_text()
}

pub const faults_header = "station,time,fault,sensor_level,hand_level\n"

// One line for each of a station's faults. Only the name goes through the writer, which would put
// quotes around every cell of a line that has a negative level.
pub fn faults(id: Text, list: [Fault]) -> Text {
  var writer = new_writer()
  writer.write_row([id])
  written = writer.take_text()
  name = written.trim_suffix("\n")

  var lines = ""
  for fault in list {
    details = match fault.problem {
      :disagrees(sensor_level, hand_level) => "disagrees,{sensor_level},{hand_level}"
      :out_of_range(level) => "out_of_range,{level},"
    }

    lines.add("{name},{calendar.format(fault.time)},{details}\n")
  }

  lines
}

fn cells_or_blanks(row: Row?) -> List<Text> {
  if row is some(found) { cells(found) } else { ["", "", ""] }
}

fn cells(row: Row) -> List<Text> {
  // The flow's cell is blank for a day with no flow, and otherwise has the row's own flow.
  claim result.size == 3 and if row.outcome is not :flow(_, _) { result[0].is_empty() }
  claim if row.outcome is :flow(flow, _) { result[0] == "{flow}" }

  match row.outcome {
    :flow(flow, quality) => ["{flow}", quality.name, row.sources.name]
    :flagged(flag) => ["", flag.name, row.sources.name]
    :sensor_fault => ["", "sensor_fault", row.sources.name]
  }
}
