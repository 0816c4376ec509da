// The frames, under their gingham covers.
import browser
import ../colors
import ../layout { frame_depth, frame_width }
import ../scene { ShownFrame }
import ../vector { Vector }
import ./shapes { Pen, box, disc, fill, hexagon, label, origin, placed, stroke }
import ../motion { Spin }
import ../pull { heaviest }

const cloth_width = frame_width - 16.0
const cloth_depth = frame_depth - 16.0
const comb_rows = 5
const check_size = 12.0

pub fn paint(pen: Pen, shown: ShownFrame, spin: Spin?) {
  uncovered = spin?.uncovered() else 0.0
  drained = spin?.drained() else 0.0
  placed(pen, shown.position, shown.position.turns(), () => {
    if shown.stance == :lifted { pen.scale(1.13, 1.13) }
    if shown.stance != :resting { paint_halo(pen) }
    paint_wood(pen)
    if shown.weight is some(weight) and uncovered > 0.0 {
      paint_comb(pen, F64(weight) / F64(heaviest) * (1.0 - drained))
    }

    if uncovered < 1.0 { paint_cover(pen, uncovered) }
  })

  paint_tag(pen, shown)
  if shown.weight is some(weight) and uncovered >= 1.0 {
    paint_chip(pen, shown.position, "{weight} kg", colors.ink)
  } else if shown.guess is some(weight) {
    paint_chip(pen, shown.position, "{weight} kg?", colors.pencil)
  }
}

fn paint_halo(pen: Pen) {
  for spread in [50.0, 36.0, 22.0] {
    box(pen, origin, frame_width + spread, frame_depth + spread, spread / 2.0 + 6.0)
    fill(pen, "rgb(255 205 70 / 0.4)")
  }
}

fn paint_wood(pen: Pen) {
  box(pen, origin, frame_width, frame_depth, 7.0)
  fill(pen, "#d9a862")
  stroke(pen, "#6d4518", 3.0)

  // The top bar sticks out at each end, to hang the frame by.
  box(pen, Vector { y: 5.0 - frame_depth / 2.0 }, frame_width + 34.0, 15.0, 5.0)
  fill(pen, "#e6bb79")
  stroke(pen, "#6d4518", 3.0)
}

// Bees fill a comb from the top bar down. `fullness` runs from 0 to 1.
fn paint_comb(pen: Pen, fullness: F64) {
  box(pen, Vector { y: 3.0 }, cloth_width, cloth_depth, 5.0)
  fill(pen, "#8a6230")
  for row in 0..comb_rows {
    color = if F64(row) + 0.5 < fullness * F64(comb_rows) { "#ffb000" } else { "#f3e7c8" }
    columns = 7 - row % 2
    for column in 0..columns {
      cell = Vector { x: F64(2 * column + 1 - columns) * 11.0, y: F64(row) * 19.5 - 35.0 }
      hexagon(pen, cell, 11.0)
      fill(pen, color)
    }
  }
}

// The cover flies outward and fades as `lifted` goes from 0 to 1.
fn paint_cover(pen: Pen, lifted: F64) {
  pen.translate(-160.0 * lifted, -420.0 * lifted)
  pen.rotate(-2.0 * lifted)
  pen.global_alpha = 1.0 - lifted * lifted
  (left, top) = (-cloth_width / 2.0, 3.0 - cloth_depth / 2.0)
  box(pen, Vector { y: 3.0 }, cloth_width, cloth_depth, 5.0)
  fill(pen, "#fbf2dc")
  stroke(pen, "rgb(90 56 16 / 0.6)", 2.0)
  pen.fill_style = "rgb(222 160 50 / 0.27)"
  for i in 0..6 {
    pen.fill_rect(left + F64(2 * i + 1) * check_size, top, check_size, cloth_depth)
  }

  for i in 0..4 {
    pen.fill_rect(left, top + F64(2 * i + 1) * check_size, cloth_width, check_size)
  }
}

// The tag stays upright, however the frame is turned.
fn paint_tag(pen: Pen, shown: ShownFrame) {
  disc(pen, shown.position + Vector { x: 2.0, y: 4.0 }, 39.0, "rgb(60 30 0 / 0.3)")
  disc(pen, shown.position, 36.0, colors.tag_color(shown.frame))
  stroke(pen, colors.paper, 4.0)
  label(pen, shown.frame.letter, shown.position, 44, "white")
}

fn paint_chip(pen: Pen, tag: Vector, text: Str, color: Str) {
  center = tag + Vector { y: 48.0 }
  box(pen, center, 96.0, 38.0, 19.0)
  fill(pen, color)
  stroke(pen, colors.paper, 3.0)
  label(pen, text, center, 25, "white")
}
