// The marks that the extractor leaves when it walks across the floor.
import browser
import ../layout { rim_radius }
import ../motion { Spin }
import ../vector { Vector }
import ./machine
import ./shapes { Pen, disc, origin, path, stroke }

const samples_a_second = 30.0

pub fn paint(pen: Pen, spin: Spin) {
  if spin.walked() <= 0.0 { return }

  // The boards are less worn where it used to stand.
  disc(pen, origin, rim_radius, "rgb(255 220 160 / 0.13)")

  count = (spin.seconds * samples_a_second).to_int_clamped(0, 1000)
  poses = List.filled_by(count, i => Spin { ..spin, seconds: F64(i) / samples_a_second }.pose())
  for leg in machine.leg_turns {
    path(pen, poses.map(pose => pose.stand + Vector.toward(leg + pose.twist) * machine.foot_radius))
    stroke(pen, "rgb(30 14 4 / 0.4)", 20.0)
    stroke(pen, "rgb(255 226 170 / 0.55)", 5.0)
  }
}
