// The controls with which students choose their own tricks and settings.
import ./chart
import ./entry
import ./lie { CropRefusal, can_crop, fewest_kept }
import ./series { Series }
import ./show
import ./tricks { Trick }

live on_show = show.current.lie_on_show()

// On a phone, the controls are below the stage.
fn watch_the_change() { Window.scroll_into_view("stage") }

pub view Workbench() {
  <div class="workbench">
    if can_crop(show.current.series) {
      <CropForm series={show.current.series}/>
    } else {
      <p class="no-crop">
        "No crop is possible, since it has to keep three records and hide another."
      </p>
    }
    <AxisForm/>
    <div class="switches">
      for trick in [Trick.total, :flip, :inflate] { <Switch trick={trick}/> }
    </div>
  </div>
}

// Both ends are sent together, so that the chart doesn't pass through a crop that nobody wanted.
view CropForm(series: Series) {
  live kept = @on_show.crop else chart.uncropped(series)
  var first: Size = @kept.from
  var last: Size = @kept.to - 1
  var refusal: CropRefusal? = none

  task follow_chart {
    restart on @kept, series

    @first = @kept.from
    @last = @kept.to - 1
    @refusal = none
  }

  fn submit() {
    @refusal = show.crop_to(@first, @last)
    if @refusal is none { watch_the_change() }
  }

  <form on.submit={submit()}>
    <RecordPicker label="Keep from" position={edit @first}/>
    <RecordPicker label="Keep to" position={edit @last}/>
    <button>"Crop"</button>
    if @refusal is some(reason) {
      <p class="refusal" role="alert">{advice(reason, series)}</p>
    }
  </form>
}

view RecordPicker(label: Str, edit position: Size) {
  <label>
    {label}
    <select aria-label={label} value={edit @position}>
      for i, name in show.record_names key i { <option value={i}>{name}</option> }
    </select>
  </label>
}

fn advice(refusal: CropRefusal, series: Series) -> Text {
  match refusal {
    :no_such_record => "Choose two of these records."
    :backward => "The first record to keep can’t come after the last."
    :hides_nothing => "That keeps every record, and a crop has to hide something."
    :too_few =>
      "Keep at least {fewest_kept(series)} records. A crop needs three, and a third of the series."
    :starts_on_zero =>
      "A crop can’t start on a 0, since change is a percentage of the first figure."
  }
}

view AxisForm() {
  live start = @on_show.axis_start
  var typed = entry.plain(@start)
  var is_refused = false

  task follow_chart {
    restart on @start, show.current.series

    @typed = entry.plain(@start)
    @is_refused = false
  }

  fn submit() {
    figure = entry.read_figure(@typed)
    @is_refused = figure is none
    show.start_axis_at(figure else return)
    watch_the_change()
  }

  // The field is plain text, since some phones' number pads have no minus sign.
  <form on.submit={submit()}>
    <label class="start">
      "Start the axis at"
      <input autocomplete="off" aria-invalid={@is_refused} value={edit @typed}/>
    </label>
    <button>"Move"</button>
    if @is_refused {
      <p class="refusal" role="alert">
        "Type a number such as 420.5, with up to three decimals and a size of up to 100 billion."
      </p>
    }
  </form>
}

view Switch(trick: Trick) {
  fn toggle() {
    if show.current.worn.has(trick) { show.pull_off(trick) } else { show.add(trick) }
    watch_the_change()
  }

  <button aria-pressed={show.current.worn.has(trick)} on.click={toggle()}>{trick.title}</button>
}
