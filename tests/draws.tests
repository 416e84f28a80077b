// Draws random messages, which needn't be true or follow the map.

import random { Rng }
import /src/events { Event, Position, Relabeling, Step }

pub type Kind = enter | seen | step | leave | relabel | vacant | heartbeat

pub const kinds_with_a_label: List<Kind> = [:enter, :seen, :step, :leave, :relabel]

pub fn pick(edit rng: Rng, names: [Text]) -> Text { names[rng.below(names.size)] }

// A message of one of these kinds, about whatever has this position. A kind that's listed twice is
// twice as likely. A step ends in any of the sections, and a relabeling gives any of the labels.
pub fn any_event(
  edit rng: Rng,
  kinds: [Kind],
  position: Position,
  sections: [Text],
  new_labels: [Text],
) -> Event {
  Position { label, section } = position
  match kinds[rng.below(kinds.size)] {
    :enter => :enter(position)
    :seen => :seen(position)
    :step => :step(Step { label, from: section, to: pick(edit rng, sections) })
    :leave => :leave(position)
    :relabel => :relabel(Relabeling { label, section, new_label: pick(edit rng, new_labels) })
    :vacant => :vacant(section)
    :heartbeat => :heartbeat
  }
}
