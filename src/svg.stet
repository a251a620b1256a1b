// The parts that the pictures share: a page, labels, a key, and a frame with axes.
import markup
import printf
import ./axes { extent }
import ./friction { State }

pub fn page(width: F64, height: F64, title: Str, parts: [Html]) -> Text {
  picture: Html = """
    <svg xmlns="http://www.w3.org/2000/svg" width="{pixels(width)}" height="{pixels(height)}" viewBox="0 0 {pixels(width)} {pixels(height)}" font-family="sans-serif" font-size="12">
    <title>{title}</title>
    {box(0.0, 0.0, width, height, "#ffffff", "none")}
    <text x="20" y="28" font-size="16" font-weight="bold">{title}</text>
    {parts}
    </svg>

    """
  picture.xml()
}

pub fn pixels(value: F64) -> Text { value.to_fixed(2) }

// Enough digits for any tick, and too few to show a rounding error.
pub fn short(value: F64) -> Text { printf.format_double(value + 0.0, 'g', 12) }

pub type Anchor = start | middle | end

pub fn label(x: F64, y: F64, anchor: Anchor, text: Str) -> Html {
  "<text x='{pixels(x)}' y='{pixels(y)}' text-anchor='{anchor.name}'>{text}</text>\n"
}

pub fn box(x: F64, y: F64, width: F64, height: F64, fill: Str, stroke: Str) -> Html {
  """
    <rect x="{pixels(x)}" y="{pixels(y)}" width="{pixels(width)}" height="{pixels(height)}" fill="{fill}" stroke="{stroke}"/>

    """
}

pub fn line(points: [(F64, F64)], color: Str, width: F64) -> Html {
  listed = points.map(((x, y)) => "{pixels(x)},{pixels(y)}").join(" ")
  """
    <polyline points="{listed}" fill="none" stroke="{color}" stroke-width="{pixels(width)}" stroke-linejoin="round"/>

    """
}

// The states differ in width too, for readers who can't tell the colors apart.
pub data Pen { color: Str, width: F64 }

pub table pen_for(state: State) -> Pen {
  :imposed(_) => Pen { color: "#f0b400", width: 5.0 }
  :sliding(_) => Pen { color: "#00a067", width: 3.5 }
  :stuck      => Pen { color: "#222222", width: 1.5 }
}

// A row that shows each pen, and says what it stands for.
pub fn key(entries: [(Pen, Str)], left: F64, y: F64) -> Html {
  var parts = List<Html>()
  for at, (pen, meaning) in entries {
    x = left + 95.0 * F64(at)
    parts.push(line([(x, y), (x + 24.0, y)], pen.color, pen.width))
    parts.push(label(x + 30.0, y + 4.0, :start, meaning))
  }

  Html.join(parts)
}

pub fn state_key(left: F64, y: F64) -> Html {
  states = [State.imposed(1.0), State.sliding(1.0), State.stuck]
  key(states.map(state => (pen_for(state), state.label())), left, y)
}

// Maps values from `low` to `high` onto pixels from `from` to `to`.
pub data Scale { low: F64, high: F64, from: F64, to: F64 }

// A scale of meters spans at least this, so that what hasn't moved has a scale too.
const least_span_m = 0.001

// Takes in zero and all of the values, with a margin on each side.
pub fn Scale.of_meters(values_m: [F64], from: F64, to: F64) -> Scale {
  (low, high) = extent(values_m + [0.0])
  margin = max(0.1 * (high - low), (least_span_m - (high - low)) / 2.0)
  Scale { low: low - margin, high: high + margin, from, to }
}

pub fn Scale.place(self, value: F64) -> F64 {
  @from + (value - @low) / (@high - @low) * (@to - @from)
}

// Multiples of 1, 2 or 5 times a power of ten, at least `gap` pixels apart.
fn Scale.ticks(self, gap: F64) -> List<F64> {
  least = (@high - @low) * gap / (@to - @from).abs()
  decade = F64(10).pow(least.log10().floor())
  step = decade * ([1.0, 2.0, 5.0].first_where(times => decade * times >= least) else 10.0)
  first = (@low / step - 1e-9).ceil()
  count = ((@high / step + 1e-9).floor() - first + 1.0).to_int() else panic("a scale has a span")
  List.filled_by(count, at => (first + F64(at)) * step)
}

// A plot's area. Its y runs up the page, so `y.from` is its bottom edge.
pub data Frame { x: Scale, y: Scale }

pub fn Frame.place(self, x: F64, y: F64) -> (F64, F64) { (@x.place(x), @y.place(y)) }

pub fn Frame.axes(self, x_title: Str, y_title: Str) -> Html {
  (left, right, bottom, top) = (@x.from, @x.to, @y.from, @y.to)
  var parts: List<Html> = [box(left, top, right - left, bottom - top, "none", "#666666")]
  for tick in @x.ticks(60.0) {
    x = @x.place(tick)
    parts.push(line([(x, bottom), (x, bottom + 5.0)], "#666666", 1.0))
    parts.push(label(x, bottom + 18.0, :middle, short(tick)))
  }

  for tick in @y.ticks(24.0) {
    y = @y.place(tick)
    parts.push(line([(left - 5.0, y), (left, y)], "#666666", 1.0))
    parts.push(label(left - 8.0, y + 4.0, :end, short(tick)))
  }

  parts.push(label((left + right) / 2.0, bottom + 36.0, :middle, x_title))
  parts.push(label(left - 8.0, top - 10.0, :end, y_title))
  Html.join(parts)
}
