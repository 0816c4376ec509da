// The keyboard's shortcuts. Full speed has none, since a slip of the finger would end the deal.
import widgets/shortcuts { Command }
import ./drum { Frame }

pub type Shortcut = pick(Frame) | put_back | trial_spin | undo | help

pub fn commands() -> List<Command<Shortcut>> {
  picks = Frame.all.flat_map(frame => either_case(:pick(frame), "Pick {frame.letter}", frame.name))

  picks + either_case(:trial_spin, "Trial spin", "s") + either_case(:undo, "Undo", "u") + [
    Command { id: Shortcut.put_back, label: "Put the frame back", keys: "escape" },
    Command { id: Shortcut.help, label: "How to play", keys: "?" },
  ]
}

// The frames wear capitals, so people type capitals.
fn either_case(id: Shortcut, label: Str, letter: Str) -> List<Command<Shortcut>> {
  [Command { id, label, keys: letter }, Command { id, label, keys: "shift+{letter}" }]
}
