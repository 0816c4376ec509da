// The honey house's floor, with the sun coming in at a window.
import browser
import ../vector { Vector }
import ./camera { Camera }
import ./shapes { Pen, disc, scatter, stroke }

const plank_width = 132.0
const plank_length = 760.0

// The floor is slow to paint and seldom changes, so a copy is kept on `spare` until the camera
// moves. `copied_for` is the camera that the copy was made for, if there's a copy.
pub fn paint(pen: Pen, camera: Camera, spare: OffscreenCanvas, edit copied_for: Camera?) {
  if copied_for != camera {
    wipe(pen)
    camera.aim(pen)
    paint_boards(pen, camera.corner())
    spare.width = pen.canvas.width
    spare.height = pen.canvas.height
    copier = spare.get_context("2d") else return
    copier.draw_image(pen.canvas, 0, 0)
    copied_for = camera
  }

  // Even new boards give way to their copy, since paint on the two can come out a shade apart.
  wipe(pen)
  pen.draw_image(spare, 0, 0)
}

// Whatever was on the canvas would show through the cracks between the boards.
fn wipe(pen: Pen) {
  pen.reset_transform()
  pen.clear_rect(0, 0, pen.canvas.width, pen.canvas.height)
}

fn paint_boards(pen: Pen, corner: Vector) {
  rows = (corner.y / plank_width).ceil().to_int_clamped(0, 40)
  columns = (corner.x / plank_length).ceil().to_int_clamped(0, 40)
  for row in -rows..rows {
    for column in -columns - 1..columns {
      start = Vector { x: (F64(column) + scatter(row)) * plank_length, y: F64(row) * plank_width }
      paint_plank(pen, start, row * 101 + column * 7)
    }
  }

  paint_sunlight(pen)
  paint_dim_corners(pen, corner)
}

fn paint_plank(pen: Pen, start: Vector, seed: Int) {
  pen.fill_style = "hsl({26.0 + scatter(seed) * 5.0} 46% {33.0 + scatter(seed + 1) * 7.0}%)"
  pen.fill_rect(start.x, start.y, plank_length, plank_width)
  for i in 0..5 {
    y = start.y + plank_width * (F64(i) + 0.2 + scatter(seed + i) * 0.6) / 5.0
    bend = (scatter(seed * 3 + i) - 0.5) * 34.0
    pen.begin_path()
    pen.move_to(start.x, y)
    pen.bezier_curve_to(
      start.x + 250.0,
      y + bend,
      start.x + 500.0,
      y - bend,
      start.x + plank_length,
      y,
    )
    stroke(pen, "rgb(50 24 6 / 0.13)", 2.0)
  }

  pen.stroke_style = "rgb(44 22 8 / 0.7)"
  pen.line_width = 4
  pen.stroke_rect(start.x, start.y, plank_length, plank_width)
  for y in [30.0, plank_width - 30.0] {
    disc(pen, start + Vector { x: 22.0, y }, 4.0, "rgb(40 24 12 / 0.6)")
  }
}

fn paint_sunlight(pen: Pen) {
  pen.save()
  pen.transform(1, 0.18, 0.42, 1, -760, -640)
  pen.fill_style = "rgb(255 214 130 / 0.2)"
  for x in [0, 290] {
    for y in [0, 350] { pen.fill_rect(x, y, 260, 320) }
  }

  pen.restore()
}

fn paint_dim_corners(pen: Pen, corner: Vector) {
  shade = pen.create_radial_gradient(-120, -120, 380, 0, 0, corner.length() * 1.15)
  shade.add_color_stop(0, "rgb(30 14 4 / 0)")
  shade.add_color_stop(1, "rgb(30 14 4 / 0.6)")
  pen.fill_style = shade
  pen.fill_rect(-corner.x, -corner.y, corner.x * 2.0, corner.y * 2.0)
}
