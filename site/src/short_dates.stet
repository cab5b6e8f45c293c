// Shortens dates that don't all fit under a chart. It tries two ways, in this order:
// 1. Each long date loses its middle.
// 2. If that would make different dates look alike, they lose only the words that they all share.
import unicode

// A date of more characters than this is shortened. It can still end up longer, since no number is
// cut, and there may be too few shared words to drop.
const target_length = 14

pub fn shortened(dates: [Text]) -> List<Text> {
  short = dates.map(date => without_middle(date))
  are_told_apart = Set.of(short.map(date => look_of(date))).size == Set.of(dates).size
  if are_told_apart { short } else { without_shared_words(dates) }
}

// How a shortened date reads. Its dots are easily taken for a space, so they count as one.
//
// `series.appearance` asks whether dates repeat as they were entered. Nothing has been cut from
// those, so there dots are like any other character. It also allows for invisible characters and
// how an accent was typed, which this doesn't, so using it here would change some labels.
fn look_of(short: Str) -> Text { unicode.words(short.replace("…", " ")).join(" ") }

// A long date keeps its head and its tail, since the tail is often the year. The tail takes in the
// whole of a number that it would cut, and the head leaves one out.
fn without_middle(date: Str) -> Text {
  if date.char_count() <= target_length { return date }
  chars = date.chars.list()
  var tail_start = chars.size - (target_length / 2 - 1)
  while cuts_a_number(chars, tail_start) { tail_start -= 1 }
  var head_end = max(target_length - 1 - (chars.size - tail_start), 0)
  while cuts_a_number(chars, head_end) { head_end -= 1 }

  var kept = ""
  for position, char in chars {
    if position < head_end or position >= tail_start {
      kept.push_char(char)
    } else if position == head_end {
      kept.add("…")
    }
  }

  kept
}

// Drops words that all the dates end or start with, until none is long or there are no more.
fn without_shared_words(dates: [Text]) -> List<Text> {
  var kept = dates.map(date => date[..]), before = "", after = ""
  while kept.any(date => date.char_count() > target_length) {
    ends = kept.map(date => date.cut_last(' '))
    starts = kept.map(date => date.cut(' '))
    if ends.all(((_, last)) => last is not none and last == ends[0].1) {
      kept = ends.map(((rest, _)) => rest)
      after = "…"
    } else if starts.all(((first, rest)) => rest is not none and first == starts[0].0) {
      kept = starts.filter_map(((_, rest)) => rest)
      before = "…"
    } else {
      break
    }
  }

  kept.map(date => "{before}{date}{after}")
}

// Whether a cut just before this position would fall within a number, such as 16, 10.5 or 1,200.
fn cuts_a_number(chars: [Char], position: Int) -> Bool {
  is_in_number(chars, position - 1) and is_in_number(chars, position)
}

fn is_in_number(chars: [Char], position: Int) -> Bool {
  if chars.get(position) is some('.' | ',') {
    is_digit(chars.get(position - 1)) and is_digit(chars.get(position + 1))
  } else {
    is_digit(chars.get(position))
  }
}

fn is_digit(char: Char?) -> Bool { char is some(given) and unicode.is_digit(given) }
