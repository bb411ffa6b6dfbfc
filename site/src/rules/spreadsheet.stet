// The ledger as a CSV file.
import csv
import ./course { Minute }
import ./ledger { Line }

const header = "Date,Start,End,Booking,Students,Service,People,Hours,Time,Evening and weekend,Preparation,Travel,Late fee,Total"

// Excel needs this to read the file as UTF-8.
const byte_order_mark = "\u{feff}"

pub fn to_csv(lines: [Line]) -> Text {
  var sheet = csv.Writer.for_people(',')
  for name in header.split(',') { sheet.write_cell(name) }
  for line in lines { sheet.write_row(cells(line)) }
  "{byte_order_mark}{sheet.take_text()}"
}

fn cells(line: Line) -> List<Text> {
  times: List<Text> = if line.kind == :holiday {
    ["", ""]
  } else {
    [clock(line.start), clock(line.end)]
  }

  hours = (F64(line.billed_minutes) / 60.0).to_fixed(2)
  var row: List<Text> = ["{line.date}"]
  row.append(times)
  row.append([line.title, line.students, line.service?.label else "", "{line.people}", hours])
  for amount in [line.time, line.extra, line.preparation, line.travel, line.late_fee, line.total] {
    row.push("{amount}")
  }

  row
}

fn clock(minute: Minute) -> Text { "{(minute / 60).zero_pad(2)}:{(minute % 60).zero_pad(2)}" }
