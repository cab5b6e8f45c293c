// What the puppet says, and what he prints above the chart.
import ./act { Act }
import ./chart { Chart }
import ./measure
import ./rehearsal { Rehearsal, Standing, Verdict }
import ./tricks { Trick }

table boast(trick: Trick) -> Str {
  :crop    => "Who needs all those dates? I’ll just keep my favorites."
  :total   => "Now I pile each figure on top of all the ones before it."
  :flip    => "Desperate times! Nobody checks which way up the axis goes."
  :shorten => "Zero is such a waste of paper. Snip! Off comes the bottom of the axis."
  :stretch => "Put every bar on stilts, and you can hardly tell them apart."
  :inflate => "And a little hot air. Twice as tall looks four times as big!"
}

table protest(trick: Trick) -> Str {
  :crop    => "Oh, those dates. They must have slipped behind the curtain."
  :total   => "You want each figure counted only once? How stingy."
  :flip    => "Was it upside down? I must have hung it in a hurry."
  :shorten => "Put that zero down! You don’t know where it’s been."
  :stretch => "Not the stilts! Everyone will see the bumps."
  :inflate => "Pop. There go my beautiful balloons."
}

table retort(standing: Standing, is_convincing: Bool) -> Str {
  :beats | true  => "Out-lied on my own stage! Who’s been pulling your strings?"
  :beats | false => "Better than mine, I admit. But it still wouldn’t fool anyone."
  :ties  | true  => "A dead heat! You must have been reading my notebook."
  :ties  | false => "A tie, and neither of us is fooling anyone."
  :loses | true  => "Not bad, for a beginner. They’d believe it, but mine’s the bigger whopper."
  :loses | false => "You call that a lie? It wouldn’t fool a cricket."
}

pub fn speech(act: Act) -> Text {
  if act.verdict() is some(verdict) { return heckle(act, verdict) }
  found = act.rehearsal
    else return "An honest chart. How dull! Pick a claim, and I’ll sell it without changing a number."
  match act.beat {
    :opening => opening_line(act, found)
    :played(:shorten) if not act.chart().axis.is_shortened() => "Bother. There’s no axis to spare."
    :played(trick) => boast(trick)
    :pulled(_) if act.worn.is_empty() =>
      "All right, all right. That’s your chart, just as you gave it to me."
    :pulled(trick) => protest(trick)
  }
}

// What he says while students build.
fn heckle(act: Act, verdict: Verdict) -> Text {
  if act.worn.is_empty() {
    return if not act.waiting.is_empty() {
      "Somebody else’s lie, on my stage? This had better be good."
    } else if act.beat == :opening {
      "So you think you can out-lie me? Go on, then. The strings are yours."
    } else {
      "Back to the honest chart. Lost your nerve?"
    }
  }

  if act.beat is :played(:shorten | :stretch) and act.mark_in_the_way() is not none {
    return "Tut, tut. An axis has to start below every mark. Even I know that."
  }

  retort(verdict.standing, verdict.is_convincing)
}

fn opening_line(act: Act, found: Rehearsal) -> Text {
  tried = "I tried {found.tried.size} combinations"
  if act.plan != found.best.tricks { return "That one wasn’t my pick, but if you insist…" }
  if act.plan.is_empty() {
    return "{tried}, and none beats the honest chart. How embarrassing."
  }

  if is_selling(act) {
    return "{found.pitch.label}? That’s true already. But why stop there?"
  }

  "{found.pitch.label}, you say? {tried}. Watch the best one."
}

// The headline ends in a question mark until the chart is convincing.
pub fn headline(act: Act) -> Text {
  found = act.rehearsal else return act.series.title
  if act.worn.is_empty() { return act.series.title }
  "{act.series.title}: {found.pitch.label.lower_ascii()}{if is_selling(act) { "!" } else { "?" }}"
}

// He always owns up to a running total, since otherwise its labels would be false.
pub fn small_print(act: Act) -> Text {
  parts: List<Text> = [
    act.series.unit,
    dates_shown(act.chart()),
    if act.worn.has(:total) { "running total" } else { "" },
  ]
  parts.filter(part => part != "").join(", ")
}

fn dates_shown(chart: Chart) -> Text {
  "{chart.marks[0].record.label} to {chart.marks[chart.marks.size - 1].record.label}"
}

fn is_selling(act: Act) -> Bool {
  act.rehearsal is some(found) and found.pitch.is_sold_by(measure.impression(act.chart()))
}
