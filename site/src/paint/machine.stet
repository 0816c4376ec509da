// The extractor itself: its legs, its steel drum and the basket that turns inside.
import browser
import math { tau }
import ../drum { slot_count }
import ../layout {
  chart_radius, frame_depth, frame_width, rim_radius, slot_radius, slot_turns, wall_radius,
}
import ../motion { Pose }
import ../vector { Vector }
import ./shapes { Pen, band, box, disc, fill, line, origin, placed, ring, scatter, stroke }

pub const leg_turns = [0.208, 0.542, 0.875]
pub const foot_radius = 494.0

const enamel = "#2f6b5e"
const wire = "#98a1a6"

pub fn paint_drum(pen: Pen) {
  for turns in leg_turns { placed(pen, origin, turns, () => paint_leg(pen)) }
  paint_rim(pen)

  inside = pen.create_radial_gradient(0, 0, chart_radius, 0, 0, wall_radius)
  inside.add_color_stop(0, "#23262a")
  inside.add_color_stop(0.75, "#3a3f44")
  inside.add_color_stop(1, "#1b1d20")
  band(pen, origin, chart_radius, wall_radius, inside)
}

pub fn paint_shadow(pen: Pen) {
  shade = pen.create_radial_gradient(22, 30, rim_radius - 40.0, 22, 30, rim_radius + 50.0)
  shade.add_color_stop(0, "rgb(20 8 0 / 0.65)")
  shade.add_color_stop(1, "rgb(20 8 0 / 0)")
  band(pen, Vector { x: 22.0, y: 30.0 }, rim_radius - 40.0, rim_radius + 50.0, shade)
}

fn paint_leg(pen: Pen) {
  foot = Vector { y: -foot_radius }
  box(pen, Vector { y: -rim_radius }, 74.0, 104.0, 30.0)
  fill(pen, enamel)
  stroke(pen, "#193c34", 4.0)
  disc(pen, foot, 11.0, "#c9d0d3")
  ring(pen, foot, 11.0, "#193c34", 3.0)
}

fn paint_rim(pen: Pen) {
  steel = pen.create_conic_gradient(0.8, 0, 0)
  for i, shade in [
    "#8d969c", "#e9edee", "#9aa3a9", "#d5dadc", "#ffffff", "#b3bbbf", "#7f888e", "#cfd5d8",
    "#8d969c",
  ] {
    steel.add_color_stop(F64(i) / 8.0, shade)
  }

  band(pen, origin, wall_radius - 2.0, rim_radius, steel)
  ring(pen, origin, rim_radius, "#4a5156", 3.0)
  ring(pen, origin, rim_radius - 9.0, "rgb(255 255 255 / 0.5)", 3.0)
}

pub fn paint_basket(pen: Pen) {
  ring(pen, origin, wall_radius - 18.0, wire, 4.0)
  for slot in 0..slot_count {
    spoke = Vector.toward(slot_turns(slot) + 1.0 / 16.0)
    line(pen, spoke * chart_radius, spoke * (wall_radius - 18.0), wire, 6.0)
    disc(pen, spoke * (wall_radius - 18.0), 8.0, "#c9d0d3")
    placed(pen, origin, slot_turns(slot), () => {
      box(pen, Vector { y: -slot_radius }, frame_width + 8.0, frame_depth + 8.0, 12.0)
      fill(pen, "rgb(0 0 0 / 0.35)")
      stroke(pen, "#6c757b", 3.0)
    })
  }
}

// Streaks of light that thicken as the basket speeds up.
pub fn paint_blur(pen: Pen, pose: Pose) {
  if pose.speed <= 0.0 { return }
  for i in 0..26 {
    start = (pose.turns + scatter(i)) * tau
    pen.begin_path()
    pen.arc(0, 0, chart_radius + 24.0 + F64(i) * 6.0, start, start + 0.3 + pose.speed * 1.2)
    stroke(pen, "rgb(255 240 205 / {pose.speed * 0.3})", 5.0)
  }
}
