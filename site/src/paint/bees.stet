// Bees that smell the harvest, circle in, and settle on the rim.
import browser
import math { tau }
import ../layout { rim_radius }
import ../motion { Spin }
import ../vector { Vector }
import ./shapes { Pen, disc, fill, line, placed, scatter, stroke }

const bee_count = 7
const stripe = "#33210f"

pub fn paint(pen: Pen, spin: Spin) {
  if spin.drained() <= 0.0 { return }
  for bee in 0..bee_count {
    to_go = 1.0 - spin.between(1.6 + scatter(bee), spin.run.seconds - 0.6 * scatter(bee + 20))
    perch = (F64(bee) + 0.6 * scatter(bee + 40)) / F64(bee_count)
    turns = perch - 0.8 * to_go
    weave = (spin.seconds * 5.0 + F64(bee)).sin() * 70.0 * to_go
    place = Vector.toward(turns) * (rim_radius - 8.0 + 1100.0 * to_go.powi(3) + weave)
    flap = (spin.seconds * 70.0).sin() * min(1.0, to_go * 20.0)
    placed(pen, place, turns + 0.2 + 0.15 * scatter(bee + 60), () => paint_bee(pen, flap))
  }
}

// It faces up the screen.
fn paint_bee(pen: Pen, flap: F64) {
  oval(pen, Vector { y: 4.0 }, 14.0, 23.0, 0.0)
  fill(pen, "#ffc926")
  stroke(pen, stripe, 3.0)
  for y in [0.0, 12.0] {
    line(pen, Vector { x: -10.0, y }, Vector { x: 10.0, y }, stripe, 6.0)
  }

  disc(pen, Vector { y: -20.0 }, 10.0, stripe)
  for side in [-1.0, 1.0] {
    line(pen, Vector { x: side * 3.0, y: -26.0 }, Vector { x: side * 9.0, y: -37.0 }, stripe, 2.0)
    oval(pen, Vector { x: side * 19.0, y: -1.0 }, 9.0, 19.0, -side * (0.14 + 0.05 * flap))
    fill(pen, "rgb(255 255 255 / 0.75)")
    stroke(pen, "rgb(51 33 15 / 0.6)", 1.5)
  }
}

fn oval(pen: Pen, center: Vector, across: F64, along: F64, turns: F64) {
  pen.begin_path()
  pen.ellipse(center.x, center.y, across, along, turns * tau, 0, tau)
}
