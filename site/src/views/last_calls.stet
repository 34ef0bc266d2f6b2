// The missed streets, each with its warnings and the last minute at which it could have been saved.
import fields
import extra/data_table
import widgets/dialog
import ../desk
import ../display/scale { whole_day }
import ../rules/clock { time_text }
import ../rules/events { Call }
import ../rules/review { Miss, Review }

// `index` is the street's place among the review's misses.
data Row { index: Int, street: Text, warned: Text, last_call: Text, taker: Text }
pub Row is fields.Fields

fn row_for(review: Review, index: Int) -> Row {
  miss = review.misses[index]
  warning = review.warnings.first_where(other => other.street == miss.street)
  Row {
    index,
    street: miss.street.label,
    warned: warning.map(first => time_text(first.from)) else "Never",
    last_call: miss.last_call.map(call => time_text(call.at)) else "None",
    taker: miss.last_call?.crew.label else "Nobody",
  }
}

pub view LastCalls(review: Review, on.close) {
  live rows = List.filled_by(review.misses.size, index => row_for(review, index))
  live columns = [
    data_table.column("street", "Street"),
    data_table.column("ribbon", "On the wall, 06:30 to 15:30", sortable: false, has_data: false),
    data_table.column("warned", "First warning"),
    data_table.column("last_call", "Last call"),
    data_table.column("taker", "To"),
    data_table.actions_column("Try it", width: 84),
  ]
  live table = data_table.table(@rows, row => row.street, @columns, default_sort: "last_call")

  fn try_call(call: Call) {
    desk.go_to(call.at)
    desk.select(call.street)
    desk.hand_over(call.street, call.crew)
    on.close()
  }

  <dialog.Dialog class="last-calls" aria-label="Last calls" on.close={on.close()}>
    <header>
      <h2>"{desk.shift.weekday}'s last calls"</h2>
      <button class="small" on.click={on.close()}>"Close"</button>
    </header>
    <p>
      "A street's last call is the last minute at which handing it over would have saved it and cost no other, given how the day really went. Each is for that street alone, since the same crew can't be everywhere."
    </p>
    <data_table.Table table={@table} label="Missed streets">
      view cell(row, field) {
        miss = review.misses[row.index]
        match field {
          "ribbon" => <Ribbon review={review} miss={miss}/>
          "actions" => {
            if miss.last_call is some(call) {
              <button class="small" aria-label="Try {row.street}" on.click={try_call(call)}>
                "Try it"
              </button>
            }
          }
          else => "{@table.cell_text(row, field)}"
        }
      }
    </data_table.Table>
  </dialog.Dialog>
}

view Ribbon(review: Review, miss: Miss) {
  <div class="ribbon" data-street={miss.street.name} aria-hidden="true">
    for warning in review.warnings.filter(other => other.street == miss.street) key warning.from {
      <span
        class="status-{warning.status.name}"
        style.left="{whole_day.percent(warning.from)}%"
        style.width="{whole_day.width(warning.from, warning.until)}%"
      ></span>
    }
    if miss.last_call is some(call) { <i style.left="{whole_day.percent(call.at)}%"></i> }
  </div>
}
