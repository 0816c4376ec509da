// The drum: eight frames, and which slot each one is in.
import json { Json }

pub const slot_count = 8

// Slot 0 is at the top, and the rest follow clockwise.
pub type Slot = Int where 0 <= it < slot_count

pub fn opposite(slot: Slot) -> Slot { (slot + slot_count / 2) % slot_count }

// The frames look alike, so each has a lettered tag.
pub table Frame | letter: Str {
  a             | "A"
  b             | "B"
  c             | "C"
  d             | "D"
  e             | "E"
  f             | "F"
  g             | "G"
  h             | "H"
}

// One way to load the drum. `frames` has the frame in each slot.
pub type Load { pub readonly frames: [Frame; 8] }
  // Every frame is in a slot, and no frame is in two.
  claim every frame: Frame { @frames.has(frame) }
  claim every later in 0..slot_count {
    every earlier in 0..later { @frames[earlier] != @frames[later] }
  }

pub Frame is Json
pub Load is Json

pub fn Load.alphabetical() -> Load { Load { frames: [:a, :b, :c, :d, :e, :f, :g, :h] } }

pub fn Load.slot_of(self, frame: Frame) -> Slot {
  claim @frames[result] == frame

  @frames.find(frame) else panic("every frame is in a slot")
}

pub fn Load.swap(edit self, first: Slot, second: Slot) {
  claim @frames[first] == old @frames[second] and @frames[second] == old @frames[first]
  claim every slot in 0..slot_count {
    slot == first or slot == second or @frames[slot] == old @frames[slot]
  }

  @frames.swap(first, second)
}

pub fn Load.swapped(self, first: Slot, second: Slot) -> Load {
  var load = copy self
  load.swap(first, second)
  load
}

// Any two frames that face each other in one load do so in the other.
pub spec fn pair_alike(one: Load, other: Load) -> Bool {
  every here: Slot {
    every there: Slot {
      one.frames[here] != other.frames[there]
        or one.frames[opposite(here)] == other.frames[opposite(there)]
    }
  }
}

pub fn Load.partner(self, frame: Frame) -> Frame {
  claim every slot: Slot { @frames[slot] != frame or result == @frames[opposite(slot)] }

  @frames[opposite(@slot_of(frame))]
}

pub fn Load.has_pairs_of(self, other: Load) -> Bool {
  claim result == pair_alike(self, other)

  Frame.all.all(frame => @partner(frame) == other.partner(frame))
}

// The last four frames have each moved back a slot among themselves.
pub spec fn are_linked(one: Load, other: Load) -> Bool {
  every slot in 0..4 {
    other.frames[slot] == one.frames[slot]
      and other.frames[4 + slot] == one.frames[4 + (slot + 1) % 4]
  }
}

// A trial compares only opposite frames. This load gives each of the first four a new partner, so
// that trials of the two make one chain through all eight: from ABCDEFGH and ABCDFGHE, that's
// E-A-F-B-G-C-H-D. Every frame's difference from every other is then known.
pub fn Load.linked(self) -> Load {
  claim are_linked(self, result)

  @swapped(4, 5).swapped(5, 6).swapped(6, 7)
}

// The letters, clockwise from the top.
pub fn Load.letters(self) -> Text { @frames.map(frame => frame.letter).join("") }
