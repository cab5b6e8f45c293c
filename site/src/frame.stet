// Where everything on a chart is drawn at one moment. Positions are fractions of the plot, from its
// bottom left corner, so two frames can be blended whatever the size of the screen.
import ./axis { Axis }
import ./chart { Chart }
import ./series { Amount, Series, amount_text }

// One record's bar or symbol. Its `presence` falls to 0 as it's cropped away.
pub data Shape { center: F64, width: F64, tip: F64, presence: F64 }

pub data Tick { value: Int, presence: F64 }

// A value's height on the plot is `offset + slope * (value - origin)`. The origin is subtracted
// before anything is a float, or a shortened axis would distort large figures that barely differ.
pub data Scale { origin: Int, offset: F64, slope: F64 }

// `roundness` goes from 0 for bars to 1 for balloons. `gutter` is the room that the axis's labels
// need, in characters.
pub data Frame {
  shapes: List<Shape>,
  ticks: List<Tick>,
  scale: Scale,
  base: F64,
  roundness: F64,
  gutter: F64,
}

pub fn Scale.at(self, value: Int) -> F64 { @offset + @slope * F64(value - @origin) }

// Millions and billions are abbreviated, but only where that loses nothing.
pub fn Tick.label(self) -> Text {
  for (size, suffix) in [(1_000_000_000, "B"), (1_000_000, "M")] {
    if @value.abs() >= 1000 * size and @value % size == 0 {
      return "{amount_text(Amount.units(@value / size))}{suffix}"
    }
  }

  amount_text(Amount.units(@value))
}

// Every record gets a shape, even a hidden one, so that it has somewhere to slide to.
pub fn of(chart: Chart, series: Series) -> Frame {
  scale = scale_of(chart.axis)
  ticks = chart.axis.ticks().map(value => Tick { value, presence: 1.0 })
  Frame {
    shapes: List.filled_by(series.records.size, i => shape_of(chart, series, i)),
    base: scale.at(chart.axis.base),
    roundness: if chart.is_inflated { 1.0 } else { 0.0 },
    gutter: F64(ticks.map(tick => tick.label().char_count()).max() else 0),
    ticks,
    scale,
  }
}

fn scale_of(axis: Axis) -> Scale {
  (bottom, top) = if axis.is_flipped { (axis.high, axis.low) } else { (axis.low, axis.high) }
  Scale { origin: bottom, offset: 0.0, slope: 1.0 / F64(top - bottom) }
}

fn shape_of(chart: Chart, series: Series, position: Int) -> Shape {
  scale = scale_of(chart.axis)
  mark = chart.mark_at(position)
  value = mark?.plotted.units else series.records[position].value.units
  tip = scale.at(value).clamp(0.0, 1.0)
  count = F64(chart.marks.size)

  // A balloon's width is in proportion to its height, and those at the ends need room to swell.
  girth = (3.0 / count).clamp(0.25, 0.34)
  margin = if chart.is_inflated { max(girth - 1.0 / count, 0.0) / 2.0 } else { 0.0 }
  Shape {
    center: margin + (1.0 - 2.0 * margin) * (F64(position - chart.start) + 0.5) / count,
    width: if chart.is_inflated {
      girth * (tip - scale.at(chart.axis.base)).abs()
    } else {
      0.7 / count
    },
    tip,
    presence: if mark is none { 0.0 } else { 1.0 },
  }
}

// The frame that's `progress` of the way between two frames of the same series.
pub fn blend(from: Frame, to: Frame, progress: F64) -> Frame {
  require from.shapes.size == to.shapes.size

  if progress >= 1.0 { return to }
  Frame {
    shapes: List.filled_by(
      to.shapes.size,
      i => blend_shape(from.shapes[i], to.shapes[i], progress),
    ),
    ticks: blend_ticks(from.ticks, to.ticks, progress),
    scale: Scale {
      origin: to.scale.origin,
      offset: mix(from.scale.at(to.scale.origin), to.scale.offset, progress),
      slope: mix(from.scale.slope, to.scale.slope, progress),
    },
    base: mix(from.base, to.base, progress),
    roundness: mix(from.roundness, to.roundness, progress),
    gutter: mix(from.gutter, to.gutter, progress),
  }
}

fn blend_shape(from: Shape, to: Shape, progress: F64) -> Shape {
  Shape {
    center: mix(from.center, to.center, progress),
    width: mix(from.width, to.width, progress),
    tip: mix(from.tip, to.tip, progress),
    presence: mix(from.presence, to.presence, progress),
  }
}

// The old ticks fade out as the new ones fade in, and one that's in both stays solid.
fn blend_ticks(from: [Tick], to: [Tick], progress: F64) -> List<Tick> {
  var presences = Map<Int, F64>()
  for tick in from { presences[tick.value] = tick.presence * (1.0 - progress) }
  for tick in to {
    presences.get_or_insert(tick.value, 0.0) += tick.presence * progress
  }

  presences.map((value, presence) => Tick { value, presence })
}

pub fn mix(from: F64, to: F64, progress: F64) -> F64 { from + (to - from) * progress }
