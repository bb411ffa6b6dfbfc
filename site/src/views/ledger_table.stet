// A month's dates, with a row for each booking.
import extra/data_table { Column }
import ../navigation
import ../rules/ledger { Line }
import ../rules/money { Money }
import ./tables { all_rows, detail_column, number_column, words_column }
import ./words { dollars, hours, short_day, team, times }

pub view LedgerTable(lines: List<Line>, label: Str, shows_extra: Bool) {
  live columns = [
    data_table.column("date", "Date", sortable: false),
    words_column("title", "Booking"),
    number_column("billed_minutes", "Hours"),
    detail_column("time", "Time"),
    Column { ..detail_column("extra", "Evening and weekend"), hidden: not shows_extra },
    detail_column("preparation", "Preparation"),
    detail_column("travel", "Travel"),
    detail_column("late_fee", "Late fee"),
    number_column("total", "Total"),
  ]
  live table = data_table.table(lines, line => line.id, @columns, all_rows)

  <data_table.Table table={@table} label={label} empty="No classes meet in this month.">
    view cell(line, field) {
      match field {
        "date" => <button class="link" on.click={navigation.open_date(line.date)}>
          {short_day(line.date)}
        </button>
        "title" => <Title line={line}/>
        "billed_minutes" => if line.billed_minutes > 0 {
          {hours(line.billed_minutes)}
        } else {
          <Dash/>
        }
        "time" => <Amount amount={line.time}/>
        "extra" => <Amount amount={line.extra}/>
        "preparation" => <Amount amount={line.preparation}/>
        "travel" => <Amount amount={line.travel}/>
        "late_fee" => <Amount amount={line.late_fee}/>
        else => <strong>{dollars(line.total)}</strong>
      }
    }
  </data_table.Table>
}

view Title(line: Line) {
  <div class="two-lines" class.unbilled={line.kind != :booking}>
    <span>{line.title}</span>
    if line.service is some(service) {
      people = if line.people > 0 { team(line.people, service) } else { "" }
      parts = [times(line.start, line.end), people, line.students]
      <small>{parts.filter(part => not part.is_empty()).join(" · ")}</small>
    }
  </div>
}

view Amount(amount: Money) {
  if amount == 0 { <Dash/> } else { {dollars(amount)} }
}

view Dash() {
  <span class="muted">"–"</span>
}
