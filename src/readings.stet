// What a message means on this map, for one that can't be fitted into a run. It may have been
// refused for naming a section that isn't on the map, so nothing here assumes that it's sound.

import ./events { Event }
import ./track { Section, Track }

pub data Reading {
  event: read Event,

  // Those that it names and that are on the map, in order.
  sections: List<Section>,

  // Whether it's a step along a link. Any other with two sections skips some.
  is_link: Bool,

  // Whether each of its labels is a reminder's.
  is_reminder: Bool,

  // The label of what it's about. If a reminder is given a train's label, it's about that train.
  subject: Str?,

  // The label that it puts in the last of its sections, if that wasn't there before.
  arrival: Str?,
}

// Whether it was read with these reminders' labels, and has no label that its message hasn't.
pub spec fn Reading.is_of(self, reminders: Set<Text>) -> Bool {
  @is_reminder == @event.has_only(reminders)
    and (if @subject is some(label) {
      any own in @event.labels() { own == label }
    })
    and if @arrival is some(label) {
      any own in @event.labels() { own == label }
    }
}

pub fn Reading.of(event: Event, track: Track, reminders: Set<Text>) -> Reading {
  from event

  claim result.event == event and result.is_of(reminders)

  sections = track.find_all(event.sections())
  is_reminder = event.has_only(reminders)
  var subject = event.label(), arrival: Str? = none
  if event is :relabel(change) and reminders.has(change.label) and not is_reminder {
    subject = change.new_label
  }

  if event.arrival() is some((label, name)) and sections.last() is some(end) {
    if track.names[end] == name { arrival = label }
  }

  is_link = sections is [first, last] and track.has_link(first, last)
  Reading { event, sections, is_link, is_reminder, subject, arrival }
}

// The sections that it says are vacant or hold a train. A step that skips sections doesn't say when
// its train left the first.
pub fn Reading.checked(self) -> [Section] {
  if @is_reminder { [] } else if @is_link { @sections } else { @sections.last_items(1) }
}
