import ./src/events { Position, Relabeling, Step }
import ./src/maps { links_of, sections_of }

// These tests count in minutes. The feed may be silent for a day, unless a test says otherwise.
fn minute(n: Int) -> Moment { Moment.from_seconds(n * 60) }

const usual = Limits { max_silence: 24h, max_unseen: 10m, max_stand: 72h }

// Each site is named by its sections.
fn setup_of(lines: Str, sites: Str, limits: Limits = usual) -> Setup {
  Setup {
    sections: sections_of(lines),
    links: links_of(lines),
    sites: sites.words().map(name => Site { name, sections: sections_of(name) }),
    limits,
    start: minute(0),
  }
}

fn event_of(words: [Str]) -> Event {
  match words {
    [] => :heartbeat
    ["vacant", section] => :vacant(section)
    [label, "enters", section] => :enter(Position { label, section })
    [label, "leaves", section] => :leave(Position { label, section })
    [label, "in", section] => :seen(Position { label, section })
    [label, "in", section, "becomes", new_label] =>
      :relabel(Relabeling { label, section, new_label })
    [label, from, to] => :step(Step { label, from, to })
    else => panic("not a message")
  }
}

// Pushes messages such as "5 1A01 enters A; 6 1A01 A B". A time by itself is a heartbeat.
fn Finder.play(edit self, script: Str) {
  for line in script.split(';') {
    words = line.words().list()
    @push(minute(words[0].to_int() else panic("not a time")), event_of(words[1..]))
  }
}

fn describe(cause: Cause) -> Text {
  match cause {
    :train(train) => if train.evidence == :reported { train.label } else { "{train.label}?" }
    :outage => "outage"
    :start_of_record => "start"
    :end_of_record => "end"
  }
}

// Each window, as in "B 7-300 1A01 2B02". A train has a ? unless the feed gave that time.
fn Reports.lines(self) -> List<Text> {
  @windows.map(window => {
    times = "{window.from.seconds() / 60}-{window.until.seconds() / 60}"
    "{window.site} {times} {describe(window.opened_by)} {describe(window.closed_by)}"
  })
}

fn Finder.windows_after(edit self, script: Str) -> List<Text> {
  @play(script)
  @collect().lines()
}

// The last train of the evening and the first of the morning, on the line ABCD.
const evening = "0 1A01 enters A; 0 1A01 A B; 0 1A01 B C; 3 1A01 C D; 4 1A01 leaves D"
const morning = "300 2B02 enters A; 301 2B02 A B; 302 2B02 B C; 303 2B02 C D; 304 2B02 leaves D"

test "a window runs from the last train out of any section to the first train into any" {
  var finder = Finder(setup_of("ABCD", "BC"))
  expect finder.windows_after("{evening}; {morning}; 312").is_empty()
  expect finder.windows_after("313") == ["BC 3-301 1A01 2B02"]
  expect finder.finish().lines().is_empty()
}

test "a window names each train by the label that it had then" {
  var finder = Finder(setup_of("AB", "A"))
  finder.play("5 1A01 enters A; 6 1A01 in A becomes 5A01; 7 5A01 A B; 8 5A01 leaves B; 20 vacant A")
  reports = finder.finish()
  expect reports.lines() == ["A 0-5 start 1A01", "A 7-20 5A01 end"]
  expect reports.runs.map(run => run.labels.join(" ")) == ["1A01 5A01"]
  expect reports.windows[1].opened_by is :train(train) and train.run == reports.runs[0].id
}

test "a missed step blocks every route that it allows, and nothing else" {
  var finder = Finder(setup_of("ABD ACD AE", "B C E"))
  finder.play("10 1A01 enters A; 15 1A01 leaves D; 60 vacant B; 60 vacant C; 60 vacant E")
  expect finder.finish().lines() == [
    "B 0-10 start 1A01?",
    "B 15-60 1A01? end",
    "C 0-10 start 1A01?",
    "C 15-60 1A01? end",
    "E 0-60 start end",
  ]
}

test "a silence that's too long, or an interruption, isn't quiet" {
  var finder = Finder(setup_of("AB", "A", Limits { ..usual, max_silence: 5m }))
  finder.play("5; 10; 16; 20")
  finder.interrupt()
  finder.play("21; 25 vacant A")
  expect finder.finish().lines()
    == ["A 0-10 start outage", "A 16-20 outage outage", "A 21-25 outage end"]
}

test "a refused message counts as an outage" {
  var finder = Finder(setup_of("AB", "A"))
  finder.play("20")
  expect finder.play("21 1A01 A Z") fails Refusal.unknown_section("Z")
  finder.play("22; 30")
  expect finder.play("27 1A01 enters A") fails :late(minute(30))
  finder.play("31; 40")
  expect finder.push(minute(40), event_of(["", "in", "A"])) fails :no_label
  finder.play("42; 50 vacant A")
  reports = finder.finish()
  expect reports.runs.is_empty()
  expect reports.lines() == [
    "A 0-20 start outage",
    "A 22-27 outage outage",
    "A 31-40 outage outage",
    "A 42-50 outage end",
  ]
}

expect Finder(setup_of("AB", "Z")) fails SetupProblem.unknown_section("Z")
expect Finder(setup_of("AB", "A A")) fails :repeated_site("A")
expect Finder(setup_of("AB", "A", Limits { ..usual, max_unseen: 0s })) fails :invalid_limits
expect Finder(Setup { ..setup_of("AB", ""), sections: ["A", "A"] }) fails :repeated_section("A")
