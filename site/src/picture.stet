// Draws a chart in SVG. `shown` says where things are right now, and `chart` what their labels say.
import ./chart { Chart }
import ./drawing { Area }
import ./frame { Frame, Shape }
import ./labels
import ./series { Series, amount_text }

pub view Picture(chart: Chart, darker: (Int, Int), shown: Frame, width: F64, height: F64) {
  area = drawing.plot_area(width, height, shown)

  <svg viewBox="0 0 {width} {height}" role="img" aria-label={description(chart)}>
    <Gridlines chart={chart} shown={shown} area={area}/>
    <g class="marks"><Marks chart={chart} darker={darker} shown={shown} area={area}/></g>
    <line
      class="baseline"
      x1={area.x(0.0)}
      x2={area.x(1.0)}
      y1={area.y(shown.base)}
      y2={area.y(shown.base)}
    />
    <Labels chart={chart} darker={darker} shown={shown} area={area}/>
  </svg>
}

// The original chart in miniature, for comparing with what's on the stage.
pub view Thumbnail(series: Series) {
  honest = frame.of(chart.original(series), series)
  area = Area { left: 0.0, top: 0.0, width: 150.0, height: 80.0 }

  <svg class="thumbnail" viewBox="0 0 {area.width} {area.height}">
    for i, shape in honest.shapes key i { <path d={area.outline(shape, honest)}/> }
  </svg>
}

fn description(chart: Chart) -> Text {
  kind = if chart.is_inflated { "balloons" } else { "bars" }
  ends = [chart.marks[0], chart.marks[chart.marks.size - 1]]
  span = ends.map(mark => "{amount_text(mark.plotted)} in {mark.record.label}").join(" to ")
  "A chart of {chart.marks.size} {kind}, from {span}"
}

view Gridlines(chart: Chart, shown: Frame, area: Area) {
  for tick in shown.ticks key tick.value {
    level = shown.scale.at(tick.value)
    if not (-0.02 <= level <= 1.02) { continue }
    y = area.y(level)
    <g
      class="tick"
      class.suspect={tick.value == chart.axis.base and tick.value != 0}
      opacity={tick.presence}
    >
      <line x1={area.x(0.0)} x2={area.x(1.0)} y1={y} y2={y}/>
      <text x={area.left - 8.0} y={y} dy="0.35em">{tick.label()}</text>
    </g>
  }
}

// `darker` counts from the chart's first mark, and the shapes from the series' first record.
view Marks(chart: Chart, darker: (Int, Int), shown: Frame, area: Area) {
  // The more balloons overlap, the fainter they're drawn, so that they don't merge into one blob.
  faintness = frame.mix(1.0, min(10.0 / F64(chart.marks.size), 1.0), shown.roundness)

  for position, shape in shown.shapes key position {
    if shape.presence == 0.0 { continue }
    is_darker = position == chart.start + darker.0 or position == chart.start + darker.1
    <g
      class.measured={is_darker}
      opacity={shape.presence * (if is_darker { 1.0 } else { faintness })}
    >
      <path class="mark" d={area.outline(shape, shown)}/>
      if shown.roundness > 0.0 {
        for i, share in [0.68, 0.26] key i {
          stripe = Shape { ..shape, width: shape.width * share }
          <path class="stripe" d={area.outline(stripe, shown)} opacity={shown.roundness}/>
        }
      }
    </g>
  }
}

view Labels(chart: Chart, darker: (Int, Int), shown: Frame, area: Area) {
  // For an instant after new figures are chosen, the frame can still be that of the old ones.
  end = chart.start + chart.marks.size

  if end > shown.shapes.size { return }

  shapes = shown.shapes[chart.start..end]
  values = chart.marks.map(mark => amount_text(mark.plotted))

  for label in labels.place_dates(area, chart.marks.map(mark => mark.record.label), shapes) {
    <text
      class="date"
      x={label.x}
      y={label.y}
      textLength={if label.is_squeezed { label.width }}
      lengthAdjust="spacingAndGlyphs"
      opacity={shapes[label.index].presence}
    >
      {label.text}
    </text>
  }
  for label in labels.place_values(area, values, shapes, shown.base, darker) {
    <text class="value" x={label.x} y={label.y} opacity={shapes[label.index].presence}>
      {label.text}
    </text>
  }
}
