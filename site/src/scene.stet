// All that one picture shows. The canvas is painted again only when this changes.
import ./drum { Frame }
import ./vector { Vector }

pub data Scene { frames: List<ShownFrame>, chart: Chart }

// A `target` is the frame that a dragged one would swap with.
pub type Stance = resting | target | lifted

pub data ShownFrame { frame: Frame, position: Vector, stance: Stance }

// `reach` is the pull at the chart's outermost ring, in kilograms.
pub data Chart { reach: Int }
