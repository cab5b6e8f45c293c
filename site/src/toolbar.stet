// The buttons for choosing, entering, editing and sharing figures.
import icons { Icon }
import widgets/menus
import widgets/toasts
import ./editor { Editor }
import ./link
import ./samples
import ./series { Series }
import ./shelf
import ./show

type Editing = closed | open(start: Series?)

pub view Toolbar() {
  var editing = Editing.closed

  fn finish(entered: Series, start: Series?) {
    save_and_open(entered, start)
    @editing = :closed
  }

  <div class="row">
    <FiguresMenu/>
    <button on.click={@editing = :open(show.current.series)}>
      <Icon name={icons.pencil}/>"Edit"
    </button>
    <button on.click={link.copy_link()}><Icon name={icons.link}/>"Copy link"</button>
    <button class="primary" on.click={@editing = :open(none)}>
      <Icon name={icons.plus}/>"Enter your own"
    </button>
  </div>
  if @editing is :open(start) {
    <Editor start={start} on.finish={finish(value, start)} on.close={@editing = :closed}/>
  }
}

fn save_and_open(entered: Series, edited: Series?) {
  claim show.current.series == entered and shelf.save(entered, edited) called

  shelf.save(entered, edited)
  show.open(entered)
}

view FiguresMenu() {
  <menus.Menu>
    view label() { "Choose figures" <Icon name={icons.chevron_down}/> }
    for i, own in shelf.saved key i { <Choice series={own} note="yours"/> }
    for i, sample in samples.all key i { <Choice series={sample} note="made up"/> }
    if shelf.saved.has(show.current.series) {
      <hr/>
      <menus.MenuItem on.click={forget(show.current.series)}>
        "Forget “{show.current.series.title}”"
      </menus.MenuItem>
    }
  </menus.Menu>
}

view Choice(series: Series, note: Str) {
  <menus.RadioItem checked={series == show.current.series} on.click={show.open(series)}>
    "{series.title} " <small class="muted">"({note})"</small>
  </menus.RadioItem>
}

action forget(series: Series) {
  overlap if running

  shelf.forget(series)
  is_undone = await toasts.show_with_button("“{series.title}” is no longer saved.", "Undo")
  if is_undone and not shelf.has_title(series.title) { shelf.save(series, none) }
}
