// The teacher's own figures, which are kept in this browser under their titles.
import json { Json }
import storage
import ./series { Series }

data Shelf { series: List<Series> = [] }
Shelf is Json

live slot = storage.slot("shelf", Shelf {})
pub live saved = @slot.value.series

pub fn has_title(title: Str) -> Bool { @saved.any(series => series.title == title) }

pub fn save(series: Series) {
  @slot.change(it => {
    it.series.retain(other => other.title != series.title)
    it.series.push(series)
  })
}

pub fn forget(series: Series) {
  @slot.change(it => it.series.retain(other => other != series))
}
