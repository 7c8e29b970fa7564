// A trial's figures.
import fields
import extra/data_table
import ../rules/outcomes { Times }
import ../rules/trial { Findings }
import ./figures { minutes }
import ./trials { Results }

table Measure | label: Str {
  arrived     | "Trips arrived"
  unfinished  | "Unfinished"
  skipped     | "Skipped"
  average     | "Average journey"
  most_within | "95% end within"
  longest     | "Longest"
  left_behind | "Journeys left behind"
}

// There's no time if every trip was skipped.
type Amount = count(Int) | time(F64?)

fn Measure.of(self, findings: Findings) -> Amount {
  times = findings.figures.times
  match self {
    :arrived => :count(findings.figures.arrived)
    :unfinished => :count(findings.figures.unfinished)
    :skipped => :count(findings.figures.skipped)
    :average => :time(times?.average())
    :most_within => :time(times.map(it => F64(it.most_within)))
    :longest => :time(times.map(it => F64(it.longest)))
    :left_behind => :count(findings.crowding.left_behind.size)
  }
}

fn Amount.text(self) -> Text {
  match self {
    :count(count) => count.with_commas()
    :time(seconds) => seconds.map(it => minutes(it)) else "–"
  }
}

data FigureRow { label: Text, tried: Text }
FigureRow is fields.Fields

pub view FigureTable(results: Results) {
  live rows = Measure.all.map(measure => FigureRow {
    label: measure.label,
    tried: measure.of(results.tried.findings).text(),
  })
  live columns = [
    data_table.column("label", "The whole day", sortable: false),
    data_table.column("tried", results.tried.title, sortable: false, numeric: true),
  ]
  live table = data_table.table(@rows, row => row.label, @columns)

  <div class="figures"><data_table.Table table={@table} label="Figures" cards={false}/></div>
}
