// What a message says about the trains that are followed, if it can't be fitted into a run.

import ./readings { Reading }
import ./track { Section }

pub data Hint {
  at: Moment,

  // It may be about a train with this label, which came by any route to each of `reached`, and is
  // left in `end`. That's the last of them, unless the train stepped along a link from there.
  label: Text?,
  reached: List<Section>,
  end: Section,

  // The sections that it says are vacant or hold a train.
  checked: List<Section>,

  // The label that it puts in `end`, if that wasn't there before.
  arrival: Text?,
}

// It's none if the message names no section of the map.
pub fn Hint.of(at: Moment, reading: Reading) -> Hint? {
  end = try reading.sections.last()
  Hint {
    at,
    label: if reading.event is :enter(_) | :leave(_) { none } else { reading.subject },
    reached: if reading.is_link { [reading.sections[0]] } else { reading.sections },
    end,
    checked: reading.checked(),
    arrival: reading.arrival,
  }
}

// Whether it leaves no way to tell if what has a reminder's label in the section is the train that
// bore it there.
pub fn Hint.ousts(self, label: Str, section: Section) -> Bool {
  @checked.has(section) or (@end == section and @arrival == label)
}
