// The dialog in which a teacher enters figures.
import icons { Icon }
import router
import uploads
import widgets/dialog
import widgets/toasts
import ./entry { Entered }
import ./picture { Thumbnail }
import ./series { Series }
import ./shelf

const discard_question = "Discard what you’ve typed?"

data Draft { title: Text = "", unit: Text = "", lines: Text = "" }
type Outcome = ready(Entered) | refused(Text)

fn draft_of(start: Series?) -> Draft {
  figures = start else return Draft {}
  Draft { title: figures.title, unit: figures.unit, lines: entry.write(figures.records) }
}

fn Draft.outcome(self) -> Outcome {
  entered = entry.read(@title, @unit, @lines) catch problem { return :refused(problem.message) }
  :ready(entered)
}

fn may_discard() -> Bool {
  await dialog.confirm(discard_question, accept: "Discard", decline: "Keep editing")
}

pub view Editor(start: Series?, on.finish: Series, on.close) {
  var draft = draft_of(start)
  live outcome = @draft.outcome()
  live is_touched = @draft != draft_of(start)

  task guard_draft {
    run while @is_touched

    await router.ask_before_leaving(discard_question)
  }

  action close() {
    skip if running

    if not @is_touched or await may_discard() { await on.close() }
  }

  action replace_lines(lines: Text) {
    restart if running

    has_typed = not @draft.lines.is_blank() and @draft.lines != draft_of(start).lines
    if not has_typed or await may_discard() { @draft.lines = lines }
  }

  <dialog.Dialog aria-label="Your figures" on.close={close()}>
    <form on.submit={if @outcome is :ready(entered) { on.finish(entered.series) }}>
      <h2>"Your figures"</h2>
      <div class="names">
        <label>
          "Title" <input maxlength="60" placeholder="Ice cream sales" value={edit @draft.title}/>
        </label>
        <label>
          "Unit" <input maxlength="40" placeholder="Cones a day" value={edit @draft.unit}/>
        </label>
      </div>
      <label>
        "Records"
        <textarea
          aria-label="Records"
          spellcheck="false"
          placeholder="May, 120\nJune, 145\nJuly, 138"
          value={edit @draft.lines}
        ></textarea>
        <small>
          "A date and a figure on each line, oldest first. You can paste two columns from a spreadsheet. Write decimals with a point, as in 1200.5."
        </small>
      </label>
      <div class="feedback" role="status">
        if not @draft.lines.is_blank() { <Feedback outcome={@outcome}/> }
      </div>
      <footer>
        <OpenFile on.open={replace_lines(value)}/>
        <button type="button" on.click={close()}>"Cancel"</button>
        <button class="primary" disabled={@outcome is :refused(_)}>"Draw the chart"</button>
      </footer>
    </form>
  </dialog.Dialog>
}

view Feedback(outcome: Outcome) {
  match outcome {
    :refused(message) => <p class="danger">{message}</p>
    :ready(entered) => {
      title = entered.series.title
      <div class="preview"><Thumbnail series={entered.series}/></div>
      <p>
        "{entered.series.records.size} records."
        if not entered.headings.is_empty() {
          " “{entered.headings.join(", ")}” is skipped as a heading."
        }
        if shelf.has_title(title) { " This replaces your saved “{title}”." }
      </p>
    }
  }
}

view OpenFile(on.open: Text) {
  action open(file: File) {
    restart if running

    match await Files.read_text(file) {
      some(text) => await on.open(text)
      none => toasts.show("That file isn’t text. Save it as CSV (UTF-8) first.", kind: :error)
    }
  }

  <uploads.FileButton
    class="ghost"
    accept=".csv,.tsv,.txt"
    multiple={false}
    on.files={for file in value { open(file) }}
  >
    <Icon name={icons.file_up}/>"Open a CSV"
  </uploads.FileButton>
}
