// A small picture of a trial: the load's letters around its loop.
import ./colors
import ./game { Trial }
import ./layout
import ./pull { Pull }
import ./tugs
import ./vector { Vector }
import ./wobble

// A dial is 120 units across. Its letters are outside the face.
const face_radius = 38.0
const letter_radius = 50.0

// `reach` is the pull at the edge of the face, in kilograms.
pub view Dial(trial: Trial, reach: Int, predicted: Pull? = none, shows_tugs: Bool = false) {
  <svg
    viewBox="-60 -60 120 120"
    role="img"
    aria-label="Clockwise from the top: {trial.load.letters()}"
  >
    <circle class="face" r={face_radius}/>
    for slot, frame in trial.load.frames key slot {
      way = Vector.toward(layout.slot_turns(slot))
      <line class="spoke" x2={way.x * face_radius} y2={way.y * face_radius}/>
      <text x={way.x * letter_radius} y={way.y * letter_radius} fill={colors.tag_color(frame)}>
        {frame.letter}
      </text>
    }
    if trial.pull.is_balanced() {
      <circle class="steady" r="6"/>
    } else {
      <polygon class="loop" points={loop_points(trial.pull, reach)}/>
    }
    if shows_tugs {
      for arrow in tugs.arrows_for(trial).reversed() key arrow.heavier {
        <polygon
          class="tug"
          points={svg_points(arrow.outline(face_radius / F64(reach), 2.6))}
          fill={colors.tag_color(arrow.heavier)}
        />
      }
    }
    if predicted is some(pull) {
      <polygon class="predicted" points={loop_points(pull, reach)}/>
    }
  </svg>
}

fn loop_points(pull: Pull, reach: Int) -> Text {
  svg_points(wobble.loop_to(pull.vector() * (face_radius / F64(reach))))
}

fn svg_points(points: [Vector]) -> Text {
  points.map(point => "{point.x.to_fixed(1)},{point.y.to_fixed(1)}").join(" ")
}
