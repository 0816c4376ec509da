// The golden run: honey flies out of the combs, pools in the drum and runs into the pail.
import browser
import math { tau }
import ../colors
import ../layout { chart_radius, rim_radius, wall_radius }
import ../motion { Pose, Spin }
import ../vector { Vector }
import ./shapes {
  Pen, band, box, disc, fill, hexagon, label, line, origin, path, placed, ring, scatter, stroke,
}

const tap_turns = 0.375
const pail = Vector { y: -590.0 }
const pail_radius = 80.0

// Beams of light that spread over the floor.
pub fn paint_rays(pen: Pen, spin: Spin) {
  if spin.drained() <= 0.0 { return }
  light = pen.create_radial_gradient(0, 0, rim_radius, 0, 0, 1100)
  light.add_color_stop(0, "rgb(255 205 80 / {0.6 * spin.drained()})")
  light.add_color_stop(1, "rgb(255 205 80 / 0)")
  band(pen, origin, rim_radius, 1100.0, light)
  pen.fill_style = light
  pen.begin_path()
  for ray in 0..18 {
    start = (F64(ray) / 18.0 + 0.1 * spin.between(0.0, spin.run.seconds)) * tau
    pen.move_to(0, 0)
    pen.arc(0, 0, 1100, start, start + tau / 40.0)
  }

  pen.fill()
}

// `drained` is how much of the honey has left the combs, from 0 to 1.
pub fn paint_pail(pen: Pen, drained: F64) {
  placed(pen, origin, tap_turns, () => {
    disc(pen, pail + Vector { x: 6.0, y: -14.0 }, pail_radius + 6.0, "rgb(20 8 0 / 0.35)")
    disc(pen, pail, pail_radius, "#f1ece0")
    stroke(pen, "#2f6b5e", 9.0)
    disc(pen, pail, pail_radius - 22.0, "#d6cfbe")
    if drained > 0.0 {
      disc(pen, pail, (pail_radius - 9.0) * drained.sqrt(), "#f2a20c")
      ring(pen, pail, (pail_radius - 34.0) * drained, "#ffd257", 5.0)
      line(pen, pail + Vector { y: 62.0 }, pail, "#ffc433", 15.0)
    }

    box(pen, Vector { y: -rim_radius - 26.0 }, 38.0, 80.0, 10.0)
    fill(pen, "#c79a3e")
    stroke(pen, "#6d4e14", 3.0)
    line(
      pen,
      Vector { x: -32.0, y: -rim_radius - 28.0 },
      Vector { x: 32.0, y: -rim_radius - 28.0 },
      "#6d4e14",
      11.0,
    )
  })
}

// The honey gathers at the wall, and creeps in toward the hub.
pub fn paint_pool(pen: Pen, drained: F64) {
  if drained <= 0.0 { return }
  depth = (wall_radius - chart_radius) * drained
  gold = pen.create_radial_gradient(0, 0, chart_radius, 0, 0, wall_radius)
  gold.add_color_stop(0, "#b95f00")
  gold.add_color_stop(0.7, "#f5a70f")
  gold.add_color_stop(1, "#ffd863")
  band(pen, origin, wall_radius - depth, wall_radius, gold)
}

// Threads of honey that curve from the combs to the wall.
pub fn paint_spray(pen: Pen, spin: Spin, pose: Pose) {
  flow = 4.0 * spin.drained() * (1.0 - spin.drained()) * pose.speed
  if flow <= 0.0 { return }
  ring(
    pen,
    origin,
    (wall_radius + chart_radius) / 2.0,
    "rgb(255 184 28 / {0.6 * flow})",
    wall_radius - chart_radius,
  )
  for drop in 0..90 {
    age = (spin.seconds * 1.7 + scatter(drop)).floor_mod(1.0)
    start = scatter(drop + 500) + pose.turns * 0.25
    thread = List.filled_by(4, i => {
      along = max(0.0, age - F64(i) * 0.08)
      Vector.toward(start + along * 0.11) * (chart_radius + 40.0 + along * 150.0)
    })

    path(pen, thread)
    stroke(
      pen,
      "rgb(255 {190.0 + 45.0 * scatter(drop + 900)} 90 / {flow})",
      3.0 + 6.0 * scatter(drop + 700),
    )
  }
}

// The chart turns into a golden seal, which counts up the harvest.
pub fn paint_seal(pen: Pen, drained: F64, kilograms: Int) {
  if drained <= 0.0 { return }
  pen.save()
  pen.global_alpha = min(1.0, drained * 5.0)
  disc(pen, origin, chart_radius - 5.0, "#ffc93c")
  for cell in 0..12 {
    hexagon(pen, Vector.toward(F64(cell) / 12.0) * 198.0, 27.0)
    fill(pen, if F64(cell) < drained * 12.0 { "#e88f00" } else { "#ffe08a" })
  }

  disc(pen, origin, 152.0, "#fff3c9")
  stroke(pen, "#e88f00", 5.0)
  label(pen, "{(F64(kilograms) * drained).to_fixed(0)} kg", Vector { y: -14.0 }, 76, colors.ink)
  label(pen, "of honey", Vector { y: 56.0 }, 30, "#8a5a12")
  pen.restore()
}
