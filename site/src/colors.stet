// The colors that the canvas and the rest of the page share.
import ./drum { Frame }

pub const ink = "#3b2614"
pub const paper = "#fffaec"
pub const loop_ink = "#b4500a"
pub const pencil = "#27559b"
pub const steady = "#2c7a3f"

pub table tag_color(frame: Frame) -> Literal {
  :a => "#bf3b2f"
  :b => "#b25c0a"
  :c => "#5c7a1c"
  :d => "#13796c"
  :e => "#2569b0"
  :f => "#6a4cb5"
  :g => "#b03880"
  :h => "#55504b"
}
