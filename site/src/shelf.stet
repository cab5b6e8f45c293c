// The teacher's own figures, which are kept in this browser under their titles.
import json { Json }
import storage
import ./series { Series }

data Shelf { series: List<Series> = [] }
Shelf is Json

// If other figures have the title, they're returned and nothing changes, unless they're `given_up`.
fn Shelf.put(edit self, entered: Series, given_up: Series?) -> Series? {
  // Nothing is lost but the very figures that the teacher has given up.
  claim every other in old @series { other == given_up or @series.has(other) }
  claim every other in old @series { other.title == entered.title or @series.has(other) }

  // The figures are saved just as they are, and no others have their title.
  claim if result is none {
    @series.last() == entered and every other in @series[..@series.size - 1] {
      other.title != entered.title and (old @series).has(other)
    }
  }

  // Only figures that would be lost can stand in the way.
  claim if result is some(rival) {
    @series == old @series
      and @series.has(rival)
      and rival.title == entered.title
      and rival != entered
      and rival != given_up
  }

  for other in @series {
    if other.title == entered.title and other != entered and other != given_up { return other }
  }

  @series.retain(other => other.title != entered.title)
  @series.push(entered)
  none
}

fn Shelf.remove(edit self, unwanted: Series) {
  claim every other: Series {
    @series.has(other) == (other != unwanted and (old @series).has(other))
  }

  @series.retain(other => other != unwanted)
}

live slot = storage.slot("shelf", Shelf {})
pub live saved = @slot.value.series

pub fn has_title(title: Str) -> Bool { @saved.any(series => series.title == title) }

// Returns none once the series is saved, or else the figures that have to be given up first.
pub fn save(series: Series, given_up: Series?) -> Series? {
  @slot.change(it => it.put(series, given_up))
}

pub fn forget(series: Series) { @slot.change(it => it.remove(series)) }
