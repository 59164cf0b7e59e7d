// Every measurement of the trip in one table, to search, sort and filter.
import fields
import extra/data_table
import ../rules/fit { Verdict }
import ../rules/part { Part }
import ../rules/units { System }
import ../store
import ./wording { figure_text, full_title, need_text, verdict_text }

data Row {
  id: Text,
  card: Text,
  day: Int,
  spot: Text,
  measured: Text,
  needed: Text,
  margin: Text,
  outcome: Outcome,
}

pub Row is fields.Fields

table Outcome | tone: Literal {
  misfit      | "tone-bad"
  unknown     | "tone-open"
  fits        | "tone-good"
}

table outcome_of(verdict: Verdict) -> Outcome {
  :misfit(_) => :misfit
  :unknown   => :unknown
  :fits(_)   => :fits
}

fn rows_of(part: Part, system: System) -> List<Row> {
  var rows = List<Row>()
  for i, finding in part.findings() {
    rows.push(Row {
      id: "{part.card.id}-{i}",
      card: full_title(part),
      day: part.card.day + 1,
      spot: finding.spot.label(),
      measured: figure_text(finding, system),
      needed: need_text(part.traveler, finding.spot.gauge(), system),
      margin: verdict_text(finding, system),
      outcome: outcome_of(finding.verdict),
    })
  }

  rows
}

pub view Figures() {
  var query = data_table.Query {}
  var is_printing = false

  live rows = store.parts_and_backups.flat_map(part => rows_of(part, store.system))
  live columns = [
    data_table.column("card", "Card"),
    data_table.column("day", "Day", filter: true),
    data_table.column("spot", "Spot"),
    data_table.column("measured", "Measured", sortable: false),
    data_table.column("needed", "Needed", sortable: false),
    data_table.column("outcome", "Result", filter: true, also_shows: ["margin"]),
  ]

  // Paper has no next page to click on, so it gets every row that the search and filters leave.
  live shown = if @is_printing {
    @query.with_page_size(max(@rows.size, 1)).with_page(1)
  } else {
    @query
  }

  live table = data_table.table(@rows, row => row.id, @columns, @shown, on.query: @query = value)

  task follow_printing {
    loop {
      await Window.wait_for(["beforeprint"])
      @is_printing = true
      await Window.wait_for(["afterprint"])
      @is_printing = false
    }
  }

  <div class="figures">
    <data_table.DataTable
      table={@table}
      label="Measurements"
      empty="Add a card to see what has to be measured."
    >
      view cell(row, field) {
        match field {
          "card" => <span class="card-name">{row.card}</span>
          "outcome" => <span class="verdict {row.outcome.tone}">{row.margin}</span>
          else => "{@table.cell_text(row, field)}"
        }
      }
    </data_table.DataTable>
  </div>
}
