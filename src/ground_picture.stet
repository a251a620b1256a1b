// Draws the ground's displacement against x, with the stations on top of it.
import markup
import unicode
import ./ground { Ground, Reading }
import ./svg { Frame, Pen, Scale, pixels }

const page_width = 900.0
const left = 120.0
const header_height = 70.0
const frame_height = 320.0

// Enough room for a letter of a station's name, or half of a wide one.
const letter_width = 9.0

// The curves differ in width too, for readers who can't tell the colors apart.
table Curve    | label: Str     | color: Str | width: F64 {
  total        | "total"        | "#1c5a9e"  | 3.5
  from_sliding | "from sliding" | "#00a067"  | 1.5
}

// Returns none if the reading is blank.
fn Curve.meters_at(self, reading: Reading) -> F64? {
  moved = try reading.displacement
  match self {
    :total => moved.total_m
    :from_sliding => moved.from_sliding_m
  }
}

pub fn draw(ground: Ground) -> Text {
  stations = ground.stations.filter(station => ground.range.0 <= station.x_km <= ground.range.1)
  frame = frame_for(ground, stations)
  pens = Curve.all.map(curve => (Pen { color: curve.color, width: curve.width }, curve.label))
  svg.page(page_width, frame.y.from + 50.0, "Ground displacement toward +z", [
    svg.key(pens, page_width - 230.0, 24.0),
    svg.line([frame.place(frame.x.low, 0.0), frame.place(frame.x.high, 0.0)], "#cccccc", 1.0),
    Html.join(Curve.all.map(curve => curve.draw(ground, frame))),
    Html.join(stations.map(station => marker(station, frame))),
    frame.axes("x (km)", "displacement (m)"),
  ])
}

// The stations' names stand above the frame, so it's lowered to fit the longest.
fn frame_for(ground: Ground, stations: [Reading]) -> Frame {
  readings = ground.profile + stations
  values = Curve.all.flat_map(curve => readings.filter_map(reading => curve.meters_at(reading)))
  longest = stations.map(reading => unicode.display_width(reading.station)).max() else 0
  top = header_height + letter_width * F64(longest)
  Frame {
    x: Scale { low: ground.range.0, high: ground.range.1, from: left, to: page_width - 30.0 },
    y: Scale.of_meters(values, from: top + frame_height, to: top),
  }
}

fn Curve.draw(self, ground: Ground, frame: Frame) -> Html {
  Html.join(@stretches(ground).map(stretch => {
    points = stretch.map(((x_km, meters)) => frame.place(x_km, meters))
    if points.size == 1 { @dot(points[0], fill: @color) } else { svg.line(points, @color, @width) }
  }))
}

// The curve as (x, displacement), broken at each blank point and wherever a trace comes up.
fn Curve.stretches(self, ground: Ground) -> List<List<(F64, F64)>> {
  var stretches = List<List<(F64, F64)>>()
  for at, reading in ground.profile {
    meters = @meters_at(reading) else continue
    if at == 0 or is_broken(ground.profile[at - 1], reading, ground) { stretches.push([]) }
    stretches[stretches.size - 1].push((reading.x_km, meters))
  }

  stretches
}

fn is_broken(from: Reading, to: Reading, ground: Ground) -> Bool {
  from.displacement is none or ground.outcrops_km.any(x_km => from.x_km <= x_km <= to.x_km)
}

fn Curve.dot(self, center: (F64, F64), fill: Str) -> Html {
  """
    <circle cx="{pixels(center.0)}" cy="{pixels(center.1)}" r="{pixels(@width + 1.0)}" fill="{fill}" stroke="{@color}" stroke-width="1.5"/>

    """
}

// The name runs up the page, so that neighbors' names don't run into each other.
fn marker(reading: Reading, frame: Frame) -> Html {
  (x, top) = (frame.x.place(reading.x_km), frame.y.to)
  dots = Curve.all.filter_map(curve => {
    curve.dot(frame.place(reading.x_km, try curve.meters_at(reading)), fill: "#ffffff")
  })

  """
    {svg.line([(x, frame.y.from), (x, top - 5.0)], "#999999", 0.5)}{dots}
    <g transform="rotate(-90 {pixels(x)} {pixels(top)})">{svg.label(x + 8.0, top + 4.0, :start, reading.station)}</g>

    """
}
