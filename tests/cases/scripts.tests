// What the hand-written cases share: small setups, a player for scripts of messages, and short ways
// to write the reports. All their times are minutes from the start of the record.

import /quiettrack { Finder, Reports, Setup }
import /src/causes { Cause }
import /src/diary { Outcome }
import /src/events { Event, Position, Relabeling, Step }
import /src/feed { Limits }
import /src/maps { links_of, sections_of }
import /src/nights { Night }
import /src/sites { Site, Window }
import /src/slots { BestSlot }

pub fn minute(n: Int) -> Moment { Moment.from_seconds(n * 60) }
fn minutes(at: Moment) -> Int { at.seconds() / 60 }

// Setups

pub const usual = Limits { max_silence: 24h, max_unseen: 10m, max_stand: 72h }
pub const patient = Limits { ..usual, max_silence: 2h, max_delay: 5m }

// In a layout such as "ABC BD", each section leads to the one after it. Each site is named by its
// sections.
pub fn setup_of(layout: Str, sites: Str, limits: Limits = usual) -> Setup {
  Setup {
    sections: sections_of(layout),
    links: links_of(layout),
    sites: sites.words().map(name => Site { name, sections: sections_of(name) }),
    limits,
    start: minute(0),
  }
}

// The one site is B, and the nights are written as in "0..100 200..300".
pub fn setup_with_nights(nights: Str, job: Duration = 60m, layout: Str = "ABCD") -> Setup {
  Setup {
    ..setup_of(layout, ""),
    sites: [Site { name: "B", sections: ["B"], job }],
    nights: nights.words().map(night => {
      [start, end] = night.split_text("..").filter_map(it => it.to_int()) else panic("not a night")
      Night { start: minute(start), end: minute(end) }
    }),
  }
}

// The one site is B, the one night is 0..100, and BLOK and T3 are reminders.
pub fn setup_with_reminders(layout: Str = "ABCD") -> Setup {
  Setup { ..setup_with_nights("0..100", 60m, layout), reminders: ["BLOK", "T3"] }
}

// The same, but the one site is S.
pub fn setup_with_siding(layout: Str = "ASA AC", limits: Limits = usual) -> Setup {
  sites: List<Site> = [Site { name: "S", sections: ["S"], job: 60m }]
  Setup { ..setup_with_reminders(layout), sites, limits }
}

// Scripts

// The last train of the evening and the first of the morning, on the layout ABCD.
pub const evening = "0 1A01 enters A; 0 1A01 A B; 0 1A01 B C; 3 1A01 C D; 4 1A01 leaves D"
pub const morning = "300 2B02 enters A; 301 2B02 A B; 302 2B02 B C; 303 2B02 C D; 304 2B02 leaves D"

pub fn event_of(words: [Str]) -> Event {
  match words {
    [] => :heartbeat
    ["vacant", section] => :vacant(section)
    [label, "enters", section] => :enter(Position { label, section })
    [label, "leaves", section] => :leave(Position { label, section })
    [label, "in", section] => :seen(Position { label, section })
    [label, "in", section, "becomes", new_label] =>
      :relabel(Relabeling { label, section, new_label })
    [label, from, to] => :step(Step { label, from, to })
    else => panic("not a message")
  }
}

// Plays a script such as "5 T enters A; 6 T A B; 7", and fails at a message that's refused. Each
// part is a time and then the words that `event_of` reads, or else one of these:
// - "late 5 T in A" has to be refused as late, and the script goes on.
// - "untimed T in A" has no time.
// - "T 20..30" enters B and then leaves it.
// - "down" is an interruption.
pub fn play(edit finder: Finder, script: Str) {
  for part in script.split(';') {
    words = part.words().list()
    match words {
      ["late", ..] => expect push(edit finder, words[1..]) fails :late(_)
      ["untimed", ..] => finder.push_untimed(event_of(words[1..]))
      [label, times] if times.cut_text("..") is (from, some(until)) => {
        push(edit finder, [from, label, "enters", "B"])
        push(edit finder, [until, label, "leaves", "B"])
      }
      ["down"] => finder.interrupt()
      else => push(edit finder, words)
    }
  }
}

fn push(edit finder: Finder, words: [Str]) {
  finder.push(minute(words[0].to_int() else panic("not a time")), event_of(words[1..]))
}

// Plays the script, and collects.
pub fn windows_after(edit finder: Finder, script: Str) -> List<Text> {
  play(edit finder, script)
  windows_of(finder.collect())
}

// Plays the script as a whole record.
pub fn finished(setup: Setup, script: Str) -> Reports {
  var finder = Finder(setup)
  play(edit finder, script)
  finder.finish()
}

// Reports

// Each window, as in "B 7-300 1A01 2B02". A train has a ? unless the feed gave that time.
pub fn windows_of(reports: Reports) -> List<Text> {
  reports.windows.map(window => "{window.site} {describe_window(window)}")
}

fn describe_window(window: Window) -> Text {
  times = "{minutes(window.from)}-{minutes(window.until)}"
  "{times} {describe_cause(window.opened_by)} {describe_cause(window.closed_by)}"
}

fn describe_cause(cause: Cause) -> Text {
  match cause {
    :train(train) => if train.evidence == :reported { train.label } else { "{train.label}?" }
    :outage => "outage"
    :start_of_record => "start"
    :end_of_record => "end"
  }
}

// Each run, as in "1 T BLOK entered left".
pub fn runs_of(reports: Reports) -> List<Text> {
  reports.runs.map(run => "{run.id} {run.labels.join(" ")} {run.origin} {run.ending}")
}

// Each run's visits, as in "A 10-20 reported, B 20-22 inferred".
pub fn visits_of(reports: Reports) -> List<Text> {
  reports.runs.map(run => {
    run.visits
      .map(it => "{it.section} {minutes(it.from)}-{minutes(it.until)} {it.evidence}")
      .join(", ")
  })
}

// Each verdict, as in "fits 30-100 T U", with its longest stretch.
pub fn verdicts_of(reports: Reports) -> List<Text> {
  reports.verdicts.map(verdict => {
    longest = verdict.longest else return "{verdict.outcome}"
    "{verdict.outcome} {describe_window(longest)}"
  })
}

pub fn outcomes_of(reports: Reports) -> List<Outcome> { reports.verdicts.map(it => it.outcome) }

// Each best slot, as in "30+10, clear 0 200, spoiled 400 U V, unknown". A night is named by its
// start.
pub fn slots_of(slots: [BestSlot]) -> List<Text> {
  slots.map(slot => {
    clear = slot.clear.map(night => " {minutes(night.start)}").join("")
    unknown = slot.unknown.map(night => " {minutes(night.start)}").join("")
    spoiled = slot.spoiled
      .map(it => " {minutes(it.night.start)} {it.trains.map(train => train.label).join(" ")}")
      .join("")
    times = "{slot.offset.seconds() / 60}+{slot.spare.seconds() / 60}"
    "{times}, clear{clear}, spoiled{spoiled}, unknown{unknown}"
  })
}
