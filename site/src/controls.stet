// The panel beside the stage, where a claim is picked and its tricks are pulled off.
import icons { Icon }
import ./rehearsal { Pitch }
import ./show
import ./tag { Tag }
import ./workbench { Workbench }

// Up to this width, app.css puts the panel below the stage.
const widest_single_column = 960

pub view ClaimPicker() {
  <section class="claims">
    <h2><span class="step">"1"</span>"Pick a claim to sell"</h2>
    <div class="choices">
      for pitch in Pitch.all {
        <button aria-pressed={show.current.rehearsal?.pitch == pitch} on.click={show.sell(pitch)}>
          match pitch {
            :soaring => <Icon name={icons.trending_up}/>
            :collapsing => <Icon name={icons.trending_down}/>
            :steady => <Icon name={icons.move_right}/>
          }
          {pitch.label}
        </button>
      }
      if show.current.rehearsal is not none {
        <button class="build" aria-pressed={show.current.is_building} on.click={show.build()}>
          <Icon name={icons.hammer}/>"Build your own lie"
        </button>
      }
    </div>
  </section>
}

pub view TrickRack() {
  // A browser centers a low tag that's tabbed to, which can scroll away the stage beside it.
  fn keep_stage_in_view() {
    if show.current.is_building and Window.size().0 > widest_single_column {
      Window.scroll_into_view("stage")
    }
  }

  <section class="rack" tabindex="-1" on.keyup={if event.key == "Tab" { keep_stage_in_view() }}>
    <h2>
      <span class="step">"2"</span>
      if show.current.is_building { "Choose your tricks" } else { "Pull off his tricks" }
    </h2>
    <div class="prompt"><Prompt/></div>
    <ol>
      for trick in show.current.plan key trick.name { <Tag trick={trick}/> }
    </ol>
  </section>
}

view Prompt() {
  if show.current.rehearsal is none {
    <p class="hint">
      "He’ll crop the dates, cut the axis, add things up and inflate the symbols to sell your claim. The further the picture strays from the truth, the longer his nose grows."
    </p>
    <p class="hint">
      "Each trick he plays will hang here by a cord. Pull them all to get your chart back."
    </p>
  } else if not show.current.waiting.is_empty() {
    <Playback/>
  } else if show.current.is_building {
    <Workbench/>
  } else if show.current.plan.is_empty() {
    <p class="hint">"There’s nothing to pull off. Try another claim."</p>
  } else if show.current.worn.is_empty() {
    <p class="restored">
      <strong>"Chart restored"</strong>"Every record is back at its true size."
    </p>
  } else if show.current.worn.size == 1 {
    <p class="hint">"Only one trick stands between you and the honest chart."</p>
  } else {
    <p class="hint">
      "Which trick is doing the most work? Guess, then pull its cord and watch his nose."
    </p>
  }
}

view Playback() {
  <div class="row">
    <button class="small" on.click={show.toggle_pause()}>
      if show.is_paused {
        <Icon name={icons.play}/>"Resume"
      } else {
        <Icon name={icons.pause}/>"Pause"
      }
    </button>
    <button class="small" on.click={show.play_next()}>
      <Icon name={icons.step_forward}/>"Next trick"
    </button>
  </div>
}
