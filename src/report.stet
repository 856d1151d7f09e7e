// The published files, as CSV.
import csv
import ./daily { Row }
import ./ledger { Rows }

// Station names come from the feed, so the writer stops a spreadsheet from running one.
fn new_writer() -> csv.Writer { csv.Writer.for_people(',', line_ending: :lf) }

// One line for each day, by station and then date.
pub fn flows(rows: Rows) -> Text {
  var writer = new_writer()
  writer.write_row(["station", "date", "flow_m3s", "quality", "source"])
  for (id, date) in rows.keys().sorted() {
    writer.write_row([id, "{date}"] + cells(rows[(id, date)]))
  }

  writer.take_text()
}

fn cells(row: Row) -> List<Text> {
  // The flow's cell is blank for a flagged day.
  claim result.size == 3 and if row.outcome is :flagged(_) { result[0].is_empty() }

  match row.outcome {
    :flow(flow, coverage) => ["{flow}", coverage.name, row.sources.name]
    :flagged(flag) => ["", flag.name, row.sources.name]
  }
}
