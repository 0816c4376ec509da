// The paper chart on the hub, which stays still while the basket turns around it.
import browser
import ../colors
import ../drum { slot_count }
import ../layout { chart_radius, slot_turns }
import ../scene { Chart }
import ../vector { Vector }
import ./shapes { Pen, disc, label, line, origin, ring, stroke }

const ruled_radius = chart_radius - 18.0
const ruling = "rgb(150 110 60 / 0.3)"

pub fn paint(pen: Pen, chart: Chart) {
  disc(pen, origin, chart_radius + 13.0, "rgb(0 0 0 / 0.35)")
  disc(pen, origin, chart_radius, colors.paper)
  stroke(pen, "#c79a3e", 11.0)
  paint_ruling(pen, chart.reach)
  disc(pen, origin, 5.0, colors.ink)
}

// There's a ring for each kilogram, and a spoke toward each slot.
fn paint_ruling(pen: Pen, reach: Int) {
  for slot in 0..slot_count {
    line(pen, origin, Vector.toward(slot_turns(slot)) * (chart_radius - 6.0), ruling, 2.0)
  }

  labeled_every = if reach > 7 { 3 } else if reach > 4 { 2 } else { 1 }
  for kilograms in 1..=reach { ring(pen, origin, radius_of(kilograms, reach), ruling, 2.0) }
  for kilograms in labeled_every..=reach by labeled_every {
    place = Vector.toward(1.0 / 16.0) * radius_of(kilograms, reach)
    disc(pen, place, 14.0, colors.paper)
    label(pen, "{kilograms}", place, 22, "#8d6c3f")
  }
}

fn radius_of(kilograms: Int, reach: Int) -> F64 { ruled_radius * F64(kilograms) / F64(reach) }
