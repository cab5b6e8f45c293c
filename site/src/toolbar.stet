// The buttons for choosing, entering, editing and sharing figures.
import icons { Icon }
import widgets/dialog
import widgets/menus
import widgets/toasts
import ./editor { Editor }
import ./link
import ./samples
import ./series { Series }
import ./shelf
import ./show

type Editing = closed | open(start: Series?)

pub view Toolbar() {
  var editing = Editing.closed

  action finish(entered: Series, start: Series?) {
    skip if running

    if await save_and_open(entered, start) { @editing = :closed }
  }

  <div class="row">
    <FiguresMenu/>
    <button on.click={@editing = :open(show.current.series)}>
      <Icon name={icons.pencil}/>"Edit"
    </button>
    <button on.click={link.copy_link()}><Icon name={icons.link}/>"Copy link"</button>
    <button class="primary" on.click={@editing = :open(none)}>
      <Icon name={icons.plus}/>"Enter your own"
    </button>
  </div>
  if @editing is :open(start) {
    <Editor start={start} on.finish={finish(value, start)} on.close={@editing = :closed}/>
  }
}

fn save_and_open(entered: Series, edited: Series?) -> Bool {
  claim if result {
    show.current.series == entered and keep(entered, edited) returned true
  }

  if not await keep(entered, edited) { return false }
  show.open(entered)
  true
}

// Saves a series, unless the teacher would rather keep the one that has its title.
fn keep(series: Series, edited: Series?) -> Bool {
  claim if result { shelf.save(series: series) returned none }

  // Another tab may save while the question is open, and then it has to be asked again.
  var given_up = edited
  loop {
    rival = shelf.save(series, given_up) else return true
    if not await may_replace(rival) { return false }
    given_up = rival
  }
}

fn may_replace(saved: Series) -> Bool {
  await dialog.confirm(
    "Replace your saved “{saved.title}”?",
    detail: "Its {saved.records.size} records will be lost. Each title holds one series.",
    accept: "Replace",
    decline: "Keep it",
    is_destructive: true,
  )
}

view FiguresMenu() {
  <menus.Menu>
    view label() { "Choose figures" <Icon name={icons.chevron_down}/> }
    for i, own in shelf.saved key i { <Choice series={own} note="yours"/> }
    for i, sample in samples.all key i { <Choice series={sample} note="made up"/> }
    if shelf.saved.has(show.current.series) {
      <hr/>
      <menus.MenuItem on.click={forget(show.current.series)}>
        "Forget “{show.current.series.title}”"
      </menus.MenuItem>
    }
  </menus.Menu>
}

view Choice(series: Series, note: Str) {
  <menus.RadioItem checked={series == show.current.series} on.click={show.open(series)}>
    "{series.title} " <small class="muted">"({note})"</small>
  </menus.RadioItem>
}

action forget(series: Series) {
  overlap if running

  shelf.forget(series)
  is_undone = await toasts.show_with_button("“{series.title}” is no longer saved.", "Undo")
  if is_undone { _ = await keep(series, none) }
}
