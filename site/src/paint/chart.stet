// The paper chart on the hub, which stays still while the basket turns around it.
import browser
import math { tau }
import ../colors
import ../drum { slot_count }
import ../layout { chart_radius, ruled_radius, slot_turns }
import ../lettering { Lettering, Number, Tag }
import ../scene { Chart, Trace }
import ../tugs { Arrow }
import ../vector { Vector }
import ../wobble
import ./shapes { Pen, box, circle, disc, fill, label, line, origin, path, ring, stroke }

const steady_radius = 30.0
const ruling = "rgb(150 110 60 / 0.3)"
const faded_ink = "#b39463"
const scale_ink = "#76592f"

pub fn paint(pen: Pen, chart: Chart, letter_size: Int) {
  disc(pen, origin, chart_radius + 13.0, "rgb(0 0 0 / 0.35)")
  disc(pen, origin, chart_radius, colors.paper)

  kilogram = ruled_radius / F64(chart.reach)
  paint_ruling(pen, chart.reach, kilogram)
  ring(pen, origin, chart_radius, "#c79a3e", 11.0)
  for trace in chart.others { paint_faded(pen, trace.tip * kilogram) }
  if chart.current is some(trace) { paint_current(pen, trace, trace.tip * kilogram) }

  // Each arrow's head goes over the next one's tail.
  for arrow in reverse chart.arrows { paint_tug(pen, arrow, kilogram) }
  if chart.predicted is some(tip) { paint_predicted(pen, tip * kilogram) }

  has_stopped = chart.current is some(trace) and trace.drawn >= 1.0
  if has_stopped and chart.current is some(trace) and chart.change_from is some(from) {
    paint_change_line(pen, from * kilogram, trace.tip * kilogram)
  }

  paint_lettering(pen, Lettering(chart, letter_size), has_stopped)
}

// There's a ring for each kilogram, and a spoke toward each slot.
fn paint_ruling(pen: Pen, reach: Int, kilogram: F64) {
  for slot in 0..slot_count {
    line(pen, origin, Vector.toward(slot_turns(slot)) * (chart_radius - 6.0), ruling, 2.0)
  }

  for count in 1..=reach { ring(pen, origin, F64(count) * kilogram, ruling, 2.0) }
  disc(pen, origin, 4.0, colors.ink)
}

fn paint_faded(pen: Pen, tip: Vector) {
  path(pen, wobble.loop_to(tip))
  fill(pen, "rgb(200 160 90 / 0.1)")
  stroke(pen, faded_ink, 2.5)
}

fn paint_current(pen: Pen, trace: Trace, tip: Vector) {
  if trace.tip == origin { return paint_steady(pen, trace.drawn) }

  points = wobble.loop_to(tip)
  last = (trace.drawn * F64(points.size - 1)).to_int_clamped(0, points.size - 1)
  path(pen, points[..last + 1])
  fill(pen, "rgb(247 178 30 / {0.7 * trace.drawn * trace.drawn})")
  stroke(pen, colors.loop_ink, 6.0)
  if trace.drawn < 1.0 { paint_stylus(pen, points[last]) }
}

// A pale edge sets it off from the loop, whose ink is close to some frames' colors.
fn paint_tug(pen: Pen, arrow: Arrow, kilogram: F64) {
  path(pen, arrow.outline(kilogram, 10.0))
  pen.close_path()
  stroke(pen, colors.paper, 5.0)
  fill(pen, colors.tag_color(arrow.heavier))
}

// Wild guesses can predict more than the chart has room for, so this is cut off at its edge.
fn paint_predicted(pen: Pen, tip: Vector) {
  pen.save()
  circle(pen, origin, chart_radius - 6.0)
  pen.clip()
  pen.set_line_dash([10, 11])
  if tip == origin { circle(pen, origin, steady_radius) } else { path(pen, wobble.loop_to(tip)) }
  stroke(pen, colors.pencil, 4.5)
  disc(pen, tip, 8.0, colors.pencil)
  pen.restore()
}

// With nothing to pull it aside, the pen just circles the hub.
fn paint_steady(pen: Pen, drawn: F64) {
  pen.begin_path()
  pen.arc(0, 0, steady_radius, -tau / 4.0, (drawn - 0.25) * tau)
  stroke(pen, colors.steady, 6.0)
  if drawn < 1.0 { paint_stylus(pen, Vector.toward(drawn) * steady_radius) }
}

fn paint_stylus(pen: Pen, nib: Vector) {
  pivot = Vector.toward(0.3125) * chart_radius
  line(pen, pivot + Vector { x: 4.0, y: 8.0 }, nib, "rgb(0 0 0 / 0.15)", 7.0)
  line(pen, pivot, nib, "#8a6a25", 7.0)
  disc(pen, pivot, 14.0, "#8a6a25")
  disc(pen, nib, 8.0, colors.ink)
}

// This shows how one swap moved the pull.
fn paint_change_line(pen: Pen, from: Vector, to: Vector) {
  if from == to { return }
  along = Vector.toward((to - from).turns())
  line(pen, from, to, colors.ink, 3.0)
  path(pen, [to - along.turned(0.08) * 15.0, to, to - along.turned(-0.08) * 15.0])
  stroke(pen, colors.ink, 3.0)
}

// This comes last, so that nothing covers it.
fn paint_lettering(pen: Pen, lettering: Lettering, has_stopped: Bool) {
  shown = lettering.numbers.filter(number => has_stopped or not number.is_current)

  // A number that's been pushed away from its loop is tied to it.
  for number in shown {
    if (number.tag.center - number.tip).length() > number.tag.radius + 10.0 {
      line(pen, number.tip, number.tag.center, number_color(number), 3.0)
    }
  }

  for tag in lettering.scale { paint_tag(pen, tag, lettering.size, colors.paper, scale_ink) }
  for number in shown {
    paint_tag(pen, number.tag, lettering.size, number_color(number), "white")
  }
}

fn number_color(number: Number) -> Str {
  if not number.is_current { return "#94764a" }
  if number.tip == origin { colors.steady } else { colors.loop_ink }
}

fn paint_tag(pen: Pen, tag: Tag, size: Int, ground: Str, ink: Str) {
  box(pen, tag.center, 2.0 * (tag.radius + tag.stretch), 2.0 * tag.radius, tag.radius)
  fill(pen, ground)
  label(pen, tag.text, tag.center, size, ink)
}
