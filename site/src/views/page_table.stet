// What each page cost, on a site that has several.
import messages
import extra/data_table
import ../rules/page_costs { PageCost, by_page }
import ../state/study
import ./format { time_text }

table Say  | text: Literal? {
  title    | `By page`
  page     | `Page`
  visits   | `Visits`
  keys     | `Keys`
  heard    | `Listening`
  repeated | `Heard again`
}

Say is translated

pub view PageTable() {
  live costs = by_page(study.audit)
  live columns = [
    data_table.column("page", say(:page), sortable: false),
    data_table.column("visits", say(:visits), sortable: false, numeric: true),
    data_table.column("keys", say(:keys), sortable: false, numeric: true),
    data_table.column("heard_ms", say(:heard), sortable: false, numeric: true),
    data_table.column("repeated_ms", say(:repeated), sortable: false, numeric: true),
  ]

  // A long list only draws the rows in view, so one page of them all is what prints whole.
  live query = data_table.Query { page_size: @costs.size }
  live table = data_table.table(@costs, cost => cost.page, @columns, @query)

  <section class="panel by-page">
    <h2>{say(:title)}</h2>
    <data_table.Table table={@table} label={say(:title)}>
      view cell(cost, field) {
        match field {
          "heard_ms" => "{time_text(cost.heard_ms)}"
          "repeated_ms" => "{time_text(cost.repeated_ms)}"
          else => "{@table.cell_text(cost, field)}"
        }
      }
    </data_table.Table>
  </section>
}
