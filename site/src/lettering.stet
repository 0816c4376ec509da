// Where the chart's numbers and labels go, so that each can be read. It's in the picture's units.
import ./layout { chart_radius, ruled_radius, scene_size }
import ./scene { Chart }
import ./vector { Vector }

// A circle that's stretched sideways, by `stretch` each way, to hold its text.
pub data Tag { text: Text = "", center: Vector, radius: F64, stretch: F64 = 0.0 }

pub data Number { tag: Tag, tip: Vector, is_current: Bool }
pub data Lettering { size: Int, scale: List<Tag>, numbers: List<Number> }

const least_pixels = 12.0

// A small picture needs larger letters, up to what the chart has room for.
pub fn size_for(picture_pixels: Int) -> Int {
  (least_pixels * scene_size / F64(max(picture_pixels, 1))).ceil().to_int_clamped(22, 42)
}

pub fn Lettering.new(chart: Chart, size: Int) -> Lettering {
  kilogram = ruled_radius / F64(chart.reach)
  arrows = chart.arrows.flat_map(arrow => dots_along(arrow.from * kilogram, arrow.to * kilogram))

  // The current trial has the first choice of place, and then the newest.
  var traces = chart.others.reversed()
  if chart.current is some(trace) { traces.insert(0, trace) }
  loops = traces.flat_map(trace => dots_over(trace.tip * kilogram))

  // The scale is painted over the loops, so it goes on the side where it hides the least.
  scale = scale_sides
      .map(turns => scale_toward(turns, chart.reach, F64(size)))
      .min_by(tags => (count_hidden(arrows, tags), count_hidden(loops, tags)))
    else panic("there are four sides")

  // The numbers keep off the current loop too, except at the hub, where a steady trial's belongs.
  current_loop = dots_over((chart.current?.tip else Vector {}) * kilogram)
    .filter(dot => dot.center.length() - dot.radius > F64(size))
  var taken = scale + arrows + current_loop, numbers = List<Number>()
  for trace in traces {
    number = trace.number else continue
    tip = trace.tip * kilogram
    tag = number_near(tip, "{number}", F64(size), taken)
    taken.push(tag)
    numbers.push(Number { tag, tip, is_current: trace == chart.current })
  }

  Lettering { size, scale, numbers }
}

// These lie between the spokes, and are steep enough for one label to clear the next.
const scale_sides = [1.0 / 16.0, 15.0 / 16.0, 7.0 / 16.0, 9.0 / 16.0]

fn scale_toward(turns: F64, reach: Int, size: F64) -> List<Tag> {
  kilogram = ruled_radius / F64(reach)
  step = (2.1 * size / kilogram).ceil().to_int_clamped(low: 1)
  List.filled_by(reach / step, i => {
    count = (i + 1) * step
    text = "{count} kg"

    // The outermost label is drawn in a little, to clear the rim.
    center = Vector.toward(turns) * min(F64(count) * kilogram, chart_radius - 6.0 - size)
    Tag { text, center, radius: 0.6 * size, stretch: (0.32 * F64(text.size) - 0.5) * size }
  })
}

// A number goes just beyond its loop's tip, where it hides none of the loop. If that's taken, it
// goes round the tip to either side, and then farther off.
fn number_near(tip: Vector, text: Str, size: F64, taken: [Tag]) -> Tag {
  radius = 0.7 * size + 2.0
  on_tip = Tag { text, center: tip, radius, stretch: 0.3 * size * F64(text.size - 1) }
  if tip == Vector {} and on_tip.is_free(taken) { return on_tip }

  var distance = max(24.0, radius + 1.0)
  while distance < 2.0 * chart_radius {
    for step in 0..32 {
      aside = F64(if step % 2 == 0 { step / 2 } else { -(step + 1) / 2 }) / 32.0
      tag = Tag { ..on_tip, center: tip + Vector.toward(tip.turns() + aside) * distance }
      if tag.is_free(taken) { return tag }
    }

    distance += 8.0
  }

  on_tip
}

fn Tag.is_free(self, taken: [Tag]) -> Bool {
  (@center.x.abs() + @stretch).hypot(@center.y) + @radius <= chart_radius + 3.0
    and not taken.any(other => @overlaps(other))
}

fn Tag.overlaps(self, other: Tag) -> Bool {
  apart = @center - other.center
  max(apart.x.abs() - @stretch - other.stretch, 0.0).hypot(apart.y) < @radius + other.radius
}

fn count_hidden(dots: [Tag], tags: [Tag]) -> Int {
  dots.count(dot => tags.any(tag => tag.overlaps(dot)))
}

// Blank tags stand for what's drawn, to keep the others off it.
fn dots_along(from: Vector, to: Vector) -> List<Tag> {
  List.filled_by(6, i => Tag { center: from + (to - from) * (F64(i) / 6.0), radius: 6.0 })
}

// Four circles are close enough to a loop's shape.
fn dots_over(tip: Vector) -> List<Tag> {
  [(0.25, 0.13), (0.45, 0.2), (0.65, 0.23), (0.8, 0.2)].map(((along, width)) => {
    Tag { center: tip * along, radius: tip.length() * width }
  })
}
