// What the feed can say.

pub data Position { label: Text, section: Text }
pub data Step { label: Text, from: Text, to: Text }
pub data Relabeling { label: Text, section: Text, new_label: Text }

pub type Event =
  | step(Step)
  | enter(Position)  // A train came onto the map here.
  | leave(Position)  // A train went off the map from here.
  | seen(Position)   // A train is here now.
  | relabel(Relabeling)
  | vacant(Text)  // No train is in this section now.
  | heartbeat     // The feed is up.

pub fn Event.sections(self) -> List<Str> {
  claim if @known_position() is some(train) { result.first() == train.section }
  claim if self is :step(step) { result.last() == step.to }
  claim if self is :enter(train) { result.has(train.section) }

  match self {
    :step(step) => [step.from, step.to]
    :enter(train) | :leave(train) | :seen(train) => [train.section]
    :relabel(train) => [train.section]
    :vacant(section) => [section]
    :heartbeat => []
  }
}

// The train that the message is about, under the label that it had before.
pub fn Event.label(self) -> Str? {
  claim (result is none) == (self is :vacant(_) | :heartbeat)

  match self {
    :step(step) => step.label
    :enter(train) | :leave(train) | :seen(train) => train.label
    :relabel(train) => train.label
    :vacant(_) | :heartbeat => none
  }
}

// Where the message finds a train that was already on the map.
pub spec fn Event.known_position(self) -> Position? {
  match self {
    :step(step) => Position { label: step.label, section: step.from }
    :leave(train) | :seen(train) => train
    :relabel(train) => Position { label: train.label, section: train.section }
    :enter(_) | :vacant(_) | :heartbeat => none
  }
}

// Where it leaves a train that's still on the map.
pub spec fn Event.new_position(self) -> Position? {
  match self {
    :step(step) => Position { label: step.label, section: step.to }
    :enter(train) | :seen(train) => train
    :relabel(train) => Position { label: train.new_label, section: train.section }
    :leave(_) | :vacant(_) | :heartbeat => none
  }
}

// The label that it puts in a section where that wasn't before, and the section.
pub fn Event.arrival(self) -> (Str, Str)? {
  match self {
    :step(step) => (step.label, step.to)
    :enter(train) => (train.label, train.section)
    :relabel(train) if train.new_label != train.label => (train.new_label, train.section)
    else => none
  }
}

// Every label that the message has, old or new.
pub spec fn Event.labels(self) -> [Text] {
  match self {
    :step(step) => [step.label]
    :enter(train) | :leave(train) | :seen(train) => [train.label]
    :relabel(train) => [train.label, train.new_label]
    :vacant(_) | :heartbeat => []
  }
}

pub fn Event.lacks_label(self) -> Bool {
  claim result == any label in @labels() { label.size == 0 }

  match self {
    :step(step) => step.label.is_empty()
    :enter(train) | :leave(train) | :seen(train) => train.label.is_empty()
    :relabel(train) => train.label.is_empty() or train.new_label.is_empty()
    :vacant(_) | :heartbeat => false
  }
}

// Whether it has a label, and each one that it has, old or new, is one of these.
pub fn Event.has_only(self, listed: Set<Text>) -> Bool {
  claim result == (@labels().size > 0 and every label in @labels() { listed.has(label) })

  if self is :relabel(train) and not listed.has(train.new_label) { return false }
  @label() is some(label) and listed.has(label)
}

// Whether it has a label, old or new, that isn't a reminder's. It's then surely about a train.
pub spec fn Event.has_own_label(self, reminders: Set<Text>) -> Bool {
  any label in @labels() { not reminders.has(label) }
}
