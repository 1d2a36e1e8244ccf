// Axes with round ticks, and the frame that two of them make.
import markup
import ./svg
import ./trace { Point }

// Runs from `first * step` to `last * step`, which are drawn at the pixels `start` and `end`.
pub type Axis { first: Int, last: Int, step: F64, pub readonly start: F64, pub readonly end: F64 }

// An axis that covers `low` to `high` in about `steps` steps, each 1, 2 or 5 times a power of ten.
pub fn Axis.new(low: F64, high: F64, steps: Int, start: F64, end: F64) -> Axis {
  require low < high and steps > 0

  rough = (high - low) / F64(steps)
  power = 10.0.pow(rough.log10().floor())
  step = power * ([1.0, 2.0, 5.0].first_where(multiple => power * multiple >= rough) else 10.0)
  first = (low / step).floor().to_int() else panic("an axis has few steps")
  last = (high / step).ceil().to_int() else panic("an axis has few steps")
  Axis { first, last, step, start, end }
}

pub fn Axis.place(self, value: F64) -> F64 {
  @start + (@end - @start) * (value / @step - F64(@first)) / F64(@last - @first)
}

pub fn Axis.ticks(self) -> List<F64> {
  List.filled_by(@last - @first + 1, i => F64(@first + i) * @step)
}

// Writes a tick, multiplied by `scale`, with as many decimals as tell it from the next.
pub fn Axis.label(self, tick: F64, scale: F64 = 1.0) -> Text {
  places = (-(@step * scale * 1.5).log10().floor()).to_int() else panic("a step is positive")
  (tick * scale).to_fixed(max(places, 0))
}

// Both of its axes measure shares.
pub data Frame { across: Axis, up: Axis }

pub fn Frame.place(self, points: [Point]) -> List<Point> {
  points.map(point => Point { x: @across.place(point.x), y: @up.place(point.y) })
}

// Grid lines, labeled in hundredths. `unit` follows each label of the upright axis.
pub fn Frame.grid(self, unit: Str) -> List<Html> {
  var shapes = List<Html>()
  for tick in @across.ticks() {
    x = @across.place(tick)
    shapes.push(svg.line("grid", x, @up.start, x, @up.end))
    shapes.push(svg.text("quiet middle", x, @up.start + 18.0, "{@across.label(tick, 100.0)}%"))
  }

  for tick in @up.ticks() {
    y = @up.place(tick)
    shapes.push(
      svg.line(if tick == 0.0 { "rule" } else { "grid" }, @across.start, y, @across.end, y)
    )
    shapes.push(
      svg.text("quiet end", @across.start - 8.0, y + 4.0, "{@up.label(tick, 100.0)}{unit}")
    )
  }

  shapes
}
