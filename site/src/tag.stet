// A trick's tag, which says what the trick does and has a cord to pull it off by.
import ./act { Act }
import ./chart { Chart }
import ./measure { Effect }
import ./ranges { Range, buried, cropped, record_count }
import ./series { Amount, amount_text }
import ./show
import ./tricks { Trick }

// These are how far the cord has to be dragged to pull a trick off, and how far it will stretch.
const pull_distance = 20.0
const longest_stretch = 70.0

// A tag that hides more records than this gives ranges in place of their labels.
const most_labels = 8

pub view Tag(trick: Trick) {
  if show.current.waiting.has(trick) {
    <li class="tag waiting">"Still up his sleeve…"</li>
  } else if show.current.worn.has(trick) {
    <li class="tag worn">
      <Cord trick={trick}/>
      <h3>{trick.title}</h3>
      <p>{explanation(trick, show.current, show.chart, show.record_names)}</p>
      if trick == :crop {
        <HiddenRecords lead="It hides" ranges={cropped(show.current.series, show.chart)}/>
      }
      if trick == :total {
        <HiddenRecords
          lead="It hides the figures of"
          ranges={buried(show.current.series, show.chart)}
        />
      }
    </li>
  } else {
    <li class="tag pulled"><h3>{trick.title}</h3><PutBack trick={trick}/></li>
  }
}

fn explanation(trick: Trick, act: Act, chart: Chart, names: [Text]) -> Text {
  shown = names[chart.start..chart.start + chart.marks.size]
  low = amount_text(Amount.units(chart.axis.low))
  high = amount_text(Amount.units(chart.axis.high))
  match trick {
    :crop => "Shows only {shown[0]} to {shown[shown.size - 1]}."
    :total => "Adds each figure to those shown before it."
    :flip => "Puts {high} at the bottom, so bigger figures look smaller. It hides no records."
    :shorten | :stretch if act.mark_in_the_way() is some(index) =>
      why_it_rests(act, shown[index], chart.marks[index].plotted)
    :shorten if not chart.axis.is_shortened() =>
      "Does nothing just now, since a figure is too low to cut the axis under it."
    :shorten | :stretch =>
      "Starts at {low} instead of 0{promise(act.axis_effect())}. It hides no records."
    :inflate =>
      "Balloons grow wider as well as taller, and your eye judges their area. It hides no records."
  }
}

table promise(effect: Effect) -> Str {
  :bigger  => ", so differences look bigger"
  :smaller => ", so differences look smaller"
  :unclear => ""
}

fn why_it_rests(act: Act, name: Str, lowest: Amount) -> Text {
  total = if act.worn.has(:total) { "the total at " } else { "" }
  start = amount_text(act.lie.axis_start)
  "Resting, since {total}{name} is {amount_text(lowest)}. It wakes when every mark is above {start}."
}

view HiddenRecords(lead: Str, ranges: [Range]) {
  count = record_count(ranges)

  <p><strong>"{lead} {count.with_noun("record", "records")}:"</strong></p>
  if count <= most_labels {
    <ul class="hidden-records" tabindex="0" aria-label="Hidden records">
      for range in ranges key range.first {
        for position in range.first..=range.last { <RecordLabel position={position}/> }
      }
    </ul>
  } else {
    <ul class="hidden-records ranges" aria-label="Hidden records">
      for i, range in ranges key i { <RangeLine range={range}/> }
    </ul>
  }
}

view RecordLabel(position: Size) {
  record = show.current.series.records[position]

  <li>"{show.record_names[position]}: "<b>{amount_text(record.value)}</b></li>
}

view RangeLine(range: Range) {
  if range.first == range.last {
    <RecordLabel position={range.first}/>
  } else {
    <li>
      "{show.record_names[range.first]} to {show.record_names[range.last]}: "
      if range.lowest == range.highest {
        "all "<b>{amount_text(range.lowest)}</b>
      } else {
        "lowest "<b>{amount_text(range.lowest)}</b>", highest "<b>{amount_text(range.highest)}</b>
      }
    </li>
  }
}

// A plain click pulls the cord too, so it works from a keyboard.
view Cord(trick: Trick) {
  var grabbed_at: F64? = none
  var stretch = 0.0

  fn pull() {
    show.pull_off(trick)
    Window.focus("put-back-{trick.name}")

    // On a phone, the tags are below the stage.
    Window.scroll_into_view("stage")
  }

  fn let_go() {
    @grabbed_at = none
    @stretch = 0.0
  }

  <button
    id="pull-{trick.name}"
    class="plain cord"
    class.held={@grabbed_at is not none}
    aria-label="Pull off {trick.title}"
    on.click={pull()}
    on.pointerdown={if event.button == 0 { @grabbed_at = event.client_y }}
    on.pointermove={
      if @grabbed_at is some(y) { @stretch = (event.client_y - y).clamp(0.0, longest_stretch) }
    }
    on.pointerup={if @stretch >= pull_distance { pull() } else { let_go() }}
    on.pointercancel={let_go()}
  >
    <span class="rope" style.padding-top="{14.0 + @stretch}px">
      <span class="ring">"Pull"</span>
    </span>
  </button>
}

view PutBack(trick: Trick) {
  fn put_back() {
    show.put_back(trick)
    Window.focus("pull-{trick.name}")
  }

  <button
    id="put-back-{trick.name}"
    class="small ghost"
    aria-label="Put back {trick.title}"
    on.click={put_back()}
  >
    "Put back"
  </button>
}
