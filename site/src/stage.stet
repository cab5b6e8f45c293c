// The theater: the puppet, the chart that he's selling, and the measurements along its front edge.
import ./measure { tenths_text }
import ./motion
import ./picture { Picture, Thumbnail }
import ./puppet { Mood, Puppet }
import ./rehearsal { Standing, Verdict }
import ./script
import ./show

var window_width = Window.size().0

task follow_window {
  loop {
    await Window.wait_for(["resize"])
    @window_width = Window.size().0
  }
}

// A small screen gets a smaller drawing, so that its labels aren't shrunk until they can't be read.
fn picture_size(screen_width: Int) -> (F64, F64) {
  if screen_width <= 640 { return (350.0, 220.0) }
  if screen_width <= 1200 { (520.0, 270.0) } else { (680.0, 300.0) }
}

live verdict = show.current.verdict()

live mood: Mood = match show.current.beat {
  _ if show.current.worn.is_empty() => :honest
  _ if @verdict is some(given) => if given.standing == :loses { :sly } else { :caught }
  :pulled(_) => :caught
  else => :sly
}

pub view Stage() {
  <section
    id="stage"
    class="stage"
    class.lying={not show.current.worn.is_empty()}
    class.building={show.current.is_building}
    aria-label="Stage"
  >
    <div class="scene">
      <Puppet growth={motion.growth} mood={@mood}/>
      <p class="speech" role="status">{script.speech(show.current)}</p>
      <Poster/>
      <div class="original" aria-hidden="true">
        <Thumbnail series={show.current.series}/>"The honest chart"
      </div>
    </div>
    <Measurements/>
    <div role="status">
      if @verdict is some(given) { <Scores verdict={given}/> }
    </div>
  </section>
}

view Poster() {
  (width, height) = picture_size(@window_width)

  <figure>
    <figcaption>
      <h2>{script.headline(show.current)}</h2>
      <p class="small-print">{script.small_print(show.current)}</p>
    </figcaption>
    <Picture
      chart={show.chart}
      darker={show.darker_marks}
      shown={motion.shown}
      width={width}
      height={height}
    />
  </figure>
}

view Measurements() {
  gauge = show.current.gauge()
  (quantity, from, to) = match gauge {
    :change => ("change", "first", "last")
    :variation => ("variation", "largest", "smallest")
  }

  judged_by = if show.chart.is_inflated { "balloon, by area" } else { "bar, by height" }

  <dl>
    <div class="real">
      <dt>"Real {quantity}"</dt>
      <dd class="reading">{gauge.reading_text(show.current.real())}</dd>
      <dd>"{from} figure to {to}, as entered"</dd>
    </div>
    <div class="apparent">
      <dt>"Apparent {quantity}"</dt>
      <dd class="reading">{gauge.reading_text(show.current.apparent())}</dd>
      <dd>"{from} to {to} {judged_by}"</dd>
    </div>
    <div class="gap">
      <dt>"Nose"</dt>
      <dd class="reading">{tenths_text(show.gap)}</dd>
      <dd>"percentage points between them"</dd>
    </div>
  </dl>
}

table comparison(standing: Standing) -> Str {
  :beats => "beats"
  :ties  => "ties with"
  :loses => "loses to"
}

view Scores(verdict: Verdict) {
  gauge = show.current.gauge()

  <p class="scores {verdict.standing.name}">
    <strong>
      if verdict.is_convincing { "Convincing." } else { "Not convincing." }
    </strong>
    " Your {gauge.reading_text(verdict.theirs)} "
    <strong>{comparison(verdict.standing)}</strong>
    " his {gauge.reading_text(verdict.his)}."
  </p>
}
