// The keyboard's shortcuts. Full speed has none, since a slip of the finger would end the deal.
import widgets/shortcuts { Command }
import ./drum { Frame }

pub type Shortcut = pick(Frame) | put_back | trial_spin | help

pub fn commands() -> List<Command<Shortcut>> {
  picks = Frame.all.map(frame => Command {
    id: Shortcut.pick(frame),
    label: "Pick {frame.letter}",
    keys: frame.name,
  })

  picks + [
    Command { id: Shortcut.put_back, label: "Put the frame back", keys: "escape" },
    Command { id: Shortcut.trial_spin, label: "Trial spin", keys: "s" },
    Command { id: Shortcut.help, label: "How to play", keys: "?" },
  ]
}
