// Starts one of his shows. `Act.play_next` then plays it, a trick at a time.
part of act

// Goes back to the honest chart, with the strongest tricks for this claim waiting to be played.
pub fn Act.sell(edit self, pitch: Pitch) {
  claim @worn.is_empty() and @waiting == @plan and not @is_building
  claim @rehearsal == rehearse(@series, pitch)
  claim @rehearsal is some(found)
    and @plan == found.best.tricks
    and every other in found.tried { is_no_weaker(pitch, found.best.seen, other.seen) }

  rehearsed = rehearse(@series, pitch)
  @watch(rehearsed.best.tricks)
  @rehearsal = rehearsed
}

// Goes back to the honest chart, with these tricks waiting to be played.
pub fn Act.watch(edit self, plan: [Trick]) {
  claim @worn.is_empty() and @plan == plan and @waiting == plan and not @is_building
  claim @rehearsal == old @rehearsal and @lie == old @lie

  @clear_stage()
  @plan = plan
  @waiting = plan
}
