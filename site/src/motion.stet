// Moves the drawing and the nose toward the current chart. A morph starts from wherever they are,
// so it can be interrupted at any moment.
import ./frame
import ./nose
import ./show

const morph_milliseconds = 1300.0

live target = frame.of(show.chart, show.current.series)
live target_growth = F64(nose.growth(show.gap))

pub var shown = @target
pub var growth = 0.0

task morph {
  restart on @target, @target_growth

  is_moving = @shown != @target and @shown.shapes.size == @target.shapes.size
  if is_moving and not Window.matches_media("(prefers-reduced-motion: reduce)") { await glide() }
  @shown = @target
  @growth = @target_growth
}

fn glide() {
  (first_frame, first_growth) = (@shown, @growth)
  started = await Window.next_frame()
  loop {
    now = await Window.next_frame()
    time = (now - started) / morph_milliseconds
    if time >= 1.0 { return }
    eased = time * time * (3.0 - 2.0 * time)
    @shown = frame.blend(first_frame, @target, eased)
    @growth = frame.mix(first_growth, @target_growth, eased)
  }
}
