// Draws the Coulomb stress change, with the faults on top of it.
import markup
import ./axes { span }
import ./friction
import ./grouping { FaultOutcomes }
import ./stress_map { Change, StressMap }
import ./svg { Frame, Scale, pixels }

const longer_side = 720.0
const left = 80.0
const top = 90.0
const page_width = 930.0
const key_row_height = 22.0

// The change falls off steeply from a fault's tip, so the bands of color are logarithmic. These are
// their edges, as fractions of the highest, on each side of zero.
const edge_fractions: List<F64> = [0.001, 0.003, 0.01, 0.03, 0.1, 0.3, 1.0]

// From the greatest unloading to the greatest loading. Blank points are left white.
const band_colors: List<Text> = [
  "#0b3a70", "#1c5a9e", "#3379b7", "#589dca", "#86bcda", "#b0d2e5", "#cfdfe9",
  "#e6e4e1",
  "#f2dbcf", "#f7c4aa", "#f3a380", "#e17b61", "#cb4e45", "#ad202f", "#7a0722",
]

pub fn draw(map: StressMap, faults: [FaultOutcomes], has_surface: Bool) -> Text {
  frame = frame_for(map)
  edges = band_edges(map)
  (width, height) = (frame.x.to - left, frame.y.from - top)

  // An inner picture cuts off whatever is outside the map's range.
  clipped: Html = """
    <svg x="{pixels(left)}" y="{pixels(top)}" width="{pixels(width)}" height="{pixels(height)}" viewBox="{pixels(left)} {pixels(top)} {pixels(width)} {pixels(height)}">
    <g shape-rendering="crispEdges">
    {cells(map, edges, frame)}</g>
    {faults.map(fault => trace(fault, frame))}
    {faults.map(fault => name(fault, frame, has_surface))}</svg>

    """

  key_height = key_row_height * F64(band_colors.size + 2)
  svg.page(page_width, top + max(height, key_height) + 50.0, "Coulomb stress change", [
    svg.label(
      20.0,
      48.0,
      :start,
      "on planes parallel to the imposed segment, in the sense of its slip",
    ),
    svg.state_key(page_width - 300.0, 24.0),
    clipped,
    frame.axes("x (km)", "y (km)"),
    color_key(edges, frame.x.to + 25.0),
  ])
}

// A kilometer is the same length on both axes.
fn frame_for(map: StressMap) -> Frame {
  (x, y) = (map.x.range, map.y.range)
  per_km = longer_side / max(span(x), span(y))
  Frame {
    x: Scale { low: x.0, high: x.1, from: left, to: left + per_km * span(x) },
    y: Scale { low: y.0, high: y.1, from: top + per_km * span(y), to: top },
  }
}

// Returns the edges between the bands, in rising order. The highest is the power of ten that's
// nearest to the 99th percentile, so that a few points near a tip don't set the scale.
fn band_edges(map: StressMap) -> List<F64> {
  sizes = map.rows
    .flat_map(row => row.filter_map(change => change.map(found => found.coulomb_mpa.abs())))
    .sorted_by(size => size)
  typical = if sizes.is_empty() { 0.0 } else { sizes[sizes.size * 99 / 100] }

  // Less than this is rounding, or no change at all.
  highest = F64(10).pow(max(typical, friction.tolerance_mpa).log10().round())
  edge_fractions.reversed().map(part => -part * highest)
    + edge_fractions.map(part => part * highest)
}

fn band_of(change: Change?, edges: [F64]) -> Int? {
  mpa = (try change).coulomb_mpa
  edges.count(edge => edge < mpa)
}

// Each point colors the cell around it, and neighbors in the same band share a rectangle.
fn cells(map: StressMap, edges: [F64], frame: Frame) -> List<Html> {
  var parts = List<Html>()
  for row, changes in map.rows {
    upper = frame.y.place(map.y.at(row) + map.y.step() / 2.0)
    lower = frame.y.place(map.y.at(row) - map.y.step() / 2.0)
    var column = 0
    for run in changes.chunks_by(change => band_of(change, edges)) {
      from = frame.x.place(map.x.at(column) - map.x.step() / 2.0)
      column += run.size
      to = frame.x.place(map.x.at(column) - map.x.step() / 2.0)
      band = band_of(run[0], edges) else continue
      parts.push(svg.box(from, upper, to - from, lower - upper, band_colors[band], "none"))
    }
  }

  parts
}

fn trace(fault: FaultOutcomes, frame: Frame) -> Html {
  var parts = List<Html>()
  for run in fault.patches.chunks_by(each => each.outcome.state.label()) {
    var points: List<(F64, F64)> = [frame.place(run[0].patch.start.x, run[0].patch.start.y)]
    for each in run { points.push(frame.place(each.patch.end.x, each.patch.end.y)) }
    pen = svg.pen_for(run[0].outcome.state)
    parts.push(svg.line(points, "#ffffff", pen.width + 1.5))  // So that it shows on a dark band.
    parts.push(svg.line(points, pen.color, pen.width))
  }

  Html.join(parts)
}

fn name(fault: FaultOutcomes, frame: Frame, has_surface: Bool) -> Html {
  middle = fault.patches[fault.patches.size / 2].patch.center()
  (x, y) = frame.place(middle.x, middle.y)

  // There's no margin above the surface, so a name that would be cut off goes below its fault.
  baseline = if has_surface and top <= y < top + 22.0 { y + 18.0 } else { y - 10.0 }
  """
    <g stroke="#ffffff" stroke-width="3" stroke-linejoin="round" paint-order="stroke">{svg.label(x, baseline, :middle, fault.name)}</g>

    """
}

fn color_key(edges: [F64], x: F64) -> Html {
  var parts: List<Html> = [svg.label(x, top - 10.0, :start, "MPa")]
  for band, color in band_colors {
    y = top + key_row_height * F64(edges.size - band)
    parts.push(svg.box(x, y, 20.0, key_row_height, color, "none"))
    if band < edges.size {
      parts.push(svg.label(x + 26.0, y + 4.0, :start, svg.short(edges[band])))
    }
  }

  blank_y = top + key_row_height * F64(band_colors.size + 1)
  parts.push(svg.box(x, blank_y, 20.0, key_row_height, "#ffffff", "#666666"))
  parts.push(svg.label(x + 26.0, blank_y + 15.0, :start, "blank"))
  Html.join(parts)
}
