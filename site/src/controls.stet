// The panel beside the stage, where a claim is picked and its tricks are pulled off.
import icons { Icon }
import ./rehearsal { Pitch }
import ./show

pub view ClaimPicker() {
  <section class="claims">
    <h2><span class="step">"1"</span>"Pick a claim to sell"</h2>
    <div class="choices">
      for pitch in Pitch.all {
        <button aria-pressed={show.current.rehearsal?.pitch == pitch} on.click={show.sell(pitch)}>
          match pitch {
            :soaring => <Icon name={icons.trending_up}/>
            :collapsing => <Icon name={icons.trending_down}/>
            :steady => <Icon name={icons.move_right}/>
          }
          {pitch.label}
        </button>
      }
    </div>
  </section>
}

pub view TrickRack() {
  <section class="rack" tabindex="-1">
    <h2><span class="step">"2"</span>"Pull off his tricks"</h2>
    if not show.current.waiting.is_empty() { <Playback/> }
  </section>
}

view Playback() {
  <div class="row">
    <button class="small" on.click={show.toggle_pause()}>
      if show.is_paused {
        <Icon name={icons.play}/>"Resume"
      } else {
        <Icon name={icons.pause}/>"Pause"
      }
    </button>
    <button class="small" on.click={show.play_next()}>
      <Icon name={icons.step_forward}/>"Next trick"
    </button>
  </div>
}
