// What a message says about the trains that are followed, if it can't be fitted into a run.

import ./events { Event }
import ./track { Section, Track }

pub data Hint {
  at: Moment,

  // It may be about a train with this label, which came by any route to each of `reached`, and is
  // left in `end`. That's the last of them, unless the train stepped along a link from there.
  label: Text?,
  reached: List<Section>,
  end: Section,

  // The sections that it says are vacant or hold a train.
  checked: List<Section>,

  // The label that it puts in `end`, if that wasn't there before.
  arrival: Text?,
}

// It's none if the message names no section of the map.
pub fn Hint.of(at: Moment, event: Event, track: Track, reminders: Set<Text>) -> Hint? {
  named = track.find_all(event.sections())
  end = try named.last()
  is_link = named is [from, to] and track.has_link(from, to)

  // A step that skips sections doesn't say when its train left the first.
  checked: List<Section> = if is_link { named } else { [end] }
  arrival = event.arrival()
  Hint {
    at,
    label: if event is :enter(_) | :leave(_) { none } else { event.subject(reminders) },
    reached: if is_link { [named[0]] } else { named },
    end,
    checked: if event.has_only(reminders) { [] } else { checked },
    arrival: if arrival?.section == track.names[end] { arrival?.label } else { none },
  }
}

// Whether it leaves no way to tell if what has a reminder's label in the section is the train that
// bore it there.
pub fn Hint.ousts(self, label: Str, section: Section) -> Bool {
  @checked.has(section) or (@end == section and @arrival == label)
}
