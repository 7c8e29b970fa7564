// A trial's figures, and how they differ from its rival's.
import fields
import extra/data_table
import ../rules/comparison { Change }
import ../rules/trial { Findings }
import ./figures { better_or_worse, minutes, signed, signed_minutes }
import ./trials { Results }

table Measure | label: Str {
  arrived     | "Trips arrived"
  unfinished  | "Unfinished"
  skipped     | "Skipped"
  average     | "Average journey"
  most_within | "95% end within"
  longest     | "Longest"
  left_behind | "Journeys left behind"
}

// There's no time if every trip was skipped.
type Amount = count(Int) | time(F64?)

fn Measure.of(self, findings: Findings) -> Amount {
  times = findings.figures.times
  match self {
    :arrived => :count(findings.figures.arrived)
    :unfinished => :count(findings.figures.unfinished)
    :skipped => :count(findings.figures.skipped)
    :average => :time(times?.average())
    :most_within => :time(times.map(it => F64(it.most_within)))
    :longest => :time(times.map(it => F64(it.longest)))
    :left_behind => :count(findings.crowding.left_behind.size)
  }
}

fn Amount.text(self) -> Text {
  match self {
    :count(count) => count.with_commas()
    :time(seconds) => seconds.map(it => minutes(it)) else "–"
  }
}

fn Amount.minus(self, other: Amount) -> Text {
  match (self, other) {
    (:count(ours), :count(theirs)) => signed(F64(ours - theirs))
    (:time(some(ours)), :time(some(theirs))) => signed_minutes(ours - theirs)
    else => "–"
  }
}

data FigureRow { label: Text, tried: Text, rival: Text = "", difference: Text = "" }
FigureRow is fields.Fields

fn Measure.row(self, results: Results) -> FigureRow {
  ours = @of(results.tried.findings)
  rival = results.rival else return FigureRow { label: @label, tried: ours.text() }
  theirs = @of(rival.findings)
  FigureRow {
    label: @label,
    tried: ours.text(),
    rival: theirs.text(),
    difference: ours.minus(theirs),
  }
}

pub view FigureTable(results: Results) {
  live is_alone = results.rival is none
  live rows = Measure.all.map(measure => measure.row(results))
  live columns = [
    data_table.column("label", "The whole day", sortable: false),
    data_table.column("tried", results.tried.name.title(), sortable: false, numeric: true),
    data_table.column(
      "rival",
      results.rival?.name.title() else "",
      sortable: false,
      hidden: @is_alone,
      numeric: true,
    ),
    data_table.column(
      "difference",
      "Difference",
      sortable: false,
      hidden: @is_alone,
      numeric: true,
    ),
  ]
  live table = data_table.table(@rows, row => row.label, @columns)

  <div class="figures"><data_table.Table table={@table} label="Figures" cards={false}/></div>
}

data ChangeRow { from: Text, seconds: F64? }
ChangeRow is fields.Fields

pub view ChangeTable(changes: List<Change>) {
  live rows =
    changes.map(change => ChangeRow { from: change.from.title, seconds: change.average() })
  live columns = [
    data_table.column("from", "Trips from"),
    data_table.column("seconds", "Average change", numeric: true),
  ]
  live table = data_table.table(@rows, row => row.from, @columns)

  <div class="changes">
    <data_table.Table table={@table} label="Changes by neighborhood" cards={false}>
      view cell(row, field) {
        if field == "from" {
          {row.from}
        } else {
          {row.seconds.map(it => better_or_worse(it)) else "–"}
        }
      }
    </data_table.Table>
    <p>"Of the trips that arrived under both plans."</p>
  </div>
}
