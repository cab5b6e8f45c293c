// Two tables that let a class check the puppet: what became of each record, and what else he tried.
import fields
import extra/data_table
import ./rehearsal { Attempt, Pitch, Rehearsal }
import ./series { amount_text, max_records }
import ./show

data RecordRow { position: Int, date: Text, entered: Text, plotted: Text? }
RecordRow is fields.Fields

data AttemptRow { rank: Int, tricks: Text, score: Text }
AttemptRow is fields.Fields

const one_page = data_table.Query { page_size: max_records }

// Both tables are in an order that means something, so neither can be sorted.
fn column(field: Str, label: Str, numeric: Bool = false) -> data_table.Column {
  data_table.column(field, label, sortable: false, numeric: numeric)
}

pub view Backstage() {
  <div class="backstage">
    <section class="ledger">
      <h2>"Check his figures"</h2>
      <p>"Every record as it was entered, beside what’s on the chart now."</p>
      <Ledger/>
    </section>
    <section class="notebook">
      <h2>"Read his notebook"</h2>
      if show.current.rehearsal is some(found) {
        <p>"The {found.tried.size} combinations he tried, strongest first. Watch any of them."</p>
        <Notebook found={found}/>
      } else {
        <p>"It’s blank until you pick a claim. Then it lists every combination he tried."</p>
      }
    </section>
  </div>
  <Method/>
}

view Method() {
  <section class="method">
    <h2>"How the nose is measured"</h2>
    <p>
      match show.current.gauge() {
        :change => "The real change compares your last figure with your first. The apparent change compares the last mark on his chart with the first, by height for bars and by area for balloons. Those are the two darker marks. His nose shows the difference between the two changes."
        :variation => "The real variation is your largest figure less your smallest, as a percentage of whichever is further from zero. The apparent variation compares the largest mark on his chart with the smallest in the same way, by height for bars and by area for balloons. While any trick is on, those are the darker marks. His nose shows the difference between the two variations."
      }
    </p>
    <p>
      "Did you spot the trick in his ruler? Its numbers crowd together toward the far end, or his nose would be out of the door."
    </p>
  </section>
}

fn record_row(position: Int) -> RecordRow {
  record = show.current.series.records[position]
  plotted = show.chart.mark_at(position).map(mark => amount_text(mark.plotted))
  RecordRow {
    position,
    date: show.record_names[position],
    entered: amount_text(record.value),
    plotted,
  }
}

view Ledger() {
  live rows = List.filled_by(show.current.series.records.size, position => record_row(position))
  live columns = [
    column("date", "Date"),
    column("entered", "Entered", numeric: true),
    column(
      "plotted",
      if show.current.worn.has(:total) { "Running total" } else { "On the chart" },
      numeric: true,
    ),
  ]
  live table = data_table.table(@rows, row => "{row.position}", @columns, query: one_page)

  <data_table.Table table={@table} label="Records entered" cards={false} class="rows">
    view cell(row, field) {
      if field == "plotted" and row.plotted is none {
        <span class="badge danger">"Hidden"</span>
      } else {
        {@table.cell_text(row, field)}
      }
    }
  </data_table.Table>
}

fn attempt_row(rank: Int, attempt: Attempt, pitch: Pitch) -> AttemptRow {
  titles = attempt.tricks.map(trick => trick.title)
  AttemptRow {
    rank,
    tricks: if titles.is_empty() { "No tricks" } else { titles.join(" + ") },
    score: pitch.gauge.reading_text(attempt.seen.apparent(pitch.gauge)),
  }
}

view Notebook(found: Rehearsal) {
  live ranked = found.ranked()
  live rows = List.filled_by(@ranked.size, i => attempt_row(i + 1, @ranked[i], found.pitch))
  live columns = [
    column("tricks", "Tricks"),
    column("score", if found.pitch == :steady { "Varies by" } else { "Looks like" }, numeric: true),
    data_table.actions_column("Watch", width: 84),
  ]
  live table = data_table.table(@rows, row => row.tricks, @columns, query: one_page)

  fn watch(rank: Int) {
    show.watch(@ranked[rank - 1].tricks)
    Window.scroll_into_view("stage")
  }

  <data_table.Table table={@table} label="Combinations tried" cards={false} class="rows">
    view cell(row, field) {
      match field {
        "tricks" => <span class="tricks">
          {row.tricks} if row.rank == 1 { " " <span class="badge primary">"His pick"</span> }
        </span>
        "score" => "{row.score}"
        else => <button class="small" aria-label="Watch {row.tricks}" on.click={watch(row.rank)}>
          "Watch"
        </button>
      }
    }
  </data_table.Table>
}
