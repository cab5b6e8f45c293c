// The teacher's own figures, which are kept in this browser under their titles.
import json { Json }
import storage
import ./series { Series }

data Shelf { series: List<Series> = [] }
Shelf is Json

// The figures are saved just as they are, and replace only those that have the same title.
fn Shelf.put(edit self, entered: Series, given_up: Series?) {
  // Nothing is lost but the very figures that the teacher has given up.
  claim every other in old @series { other == given_up or @series.has(other) }

  claim @series.last() == entered
  claim every other in old @series { other.title == entered.title or @series.has(other) }
  claim every other in @series[..@series.size - 1] {
    other.title != entered.title and (old @series).has(other)
  }

  @series.retain(other => other.title != entered.title)
  @series.push(entered)
}

fn Shelf.remove(edit self, unwanted: Series) {
  claim every other: Series {
    @series.has(other) == (other != unwanted and (old @series).has(other))
  }

  @series.retain(other => other != unwanted)
}

live slot = storage.slot("shelf", Shelf {})
pub live saved = @slot.value.series

pub fn has_title(title: Str) -> Bool { @saved.any(series => series.title == title) }

pub fn save(series: Series, given_up: Series?) { @slot.change(it => it.put(series, given_up)) }

pub fn forget(series: Series) { @slot.change(it => it.remove(series)) }
