// Verdicts and best slots.

import /quiettrack { Finder }
import /src/diary { Outcome }
import /src/sites { Site }
import ./scripts {
  event_of, finished, minute, outcomes_of, play, setup_with_nights, slots_of, verdicts_of,
  windows_of,
}

const three_nights = "0..100 200..300 400..500"

// Verdicts

test "a night fits, is blocked, or is unknown if the feed lost it" {
  setup = setup_with_nights(three_nights)
  reports = finished(setup, "T 20..30; U 245..255; 440; down; 460; 600 vacant B")
  expect verdicts_of(reports)
    == ["fits 30-100 T U", "blocked 200-245 T U", "unknown 400-440 U outage"]
  expect reports.verdicts.map(it => it.night) == setup.nights
  expect slots_of(reports.best_slots) == ["30+10, clear 0, spoiled 200 U, unknown 400"]
}

test "every night may fit though no slot is clear on all of them" {
  script = "T 10..20; U 225..230; V 280..285; W 450..451; X 460..461; 600 vacant B"
  reports = finished(setup_with_nights(three_nights, 40m), script)
  expect verdicts_of(reports) == ["fits 20-100 T U", "fits 230-280 U V", "fits 400-450 V W"]
  expect slots_of(reports.best_slots) == ["30+10, clear 0 200, spoiled 400 W X, unknown"]
}

test "a slot may touch a train, but not have one inside it for even a moment" {
  (stay, verdict, best) = each(
    ("30..40", "fits 40-100 T end", "40+0, clear 0, spoiled, unknown"),
    ("30..41", "blocked 41-100 T end", ""),
    ("50..50", "blocked 0-50 start T", ""),
  )

  reports = finished(setup_with_nights("0..100"), "T {stay}; 200 vacant B")
  expect verdicts_of(reports) == [verdict] and slots_of(reports.best_slots).join("") == best
}

test "one window or stay counts on every night that it overlaps" {
  setup = setup_with_nights("0..100 100..200", 100m)
  expect verdicts_of(finished(setup, "200 vacant B"))
    == ["fits 0-100 start end", "fits 100-200 start end"]
  expect finished(setup, "T 99..101; 200 vacant B").verdicts.all(it => it.outcome == :blocked)
}

test "verdicts come by site and then by night, and a site with no job gets none" {
  var setup = setup_with_nights("0..100 100..200")
  setup.sites.insert(0, Site { name: "DC", sections: ["D", "C"], job: 100m })
  setup.sites.push(Site { name: "A", sections: ["A"] })
  reports = finished(setup, "150 T enters C; 151 T leaves C; 200 vacant B; 200 vacant D")
  expect reports.verdicts.map(it => "{it.site} {it.outcome}")
    == ["DC fits", "DC blocked", "B fits", "B fits"]
  expect reports.best_slots.map(it => it.site) == ["DC", "B"]
}

// When a verdict comes

test "a verdict waits for the window that's open, and then nothing changes it" {
  var finder = Finder(setup_with_nights("0..100"))
  play(edit finder, "T 10..20; 150 vacant B; 200")
  first = finder.collect()
  expect windows_of(first) == ["B 0-10 start T"] and first.verdicts.is_empty()
  expect finder.best_slots().is_empty()
  play(edit finder, "U 210..211; 230")
  second = finder.collect()
  expect windows_of(second) == ["B 20-210 T U"] and verdicts_of(second) == ["fits 20-100 T U"]
  best = finder.best_slots()
  expect slots_of(best) == ["20+20, clear 0, spoiled, unknown"] and second.best_slots.is_empty()
  expect play(edit finder, "50") fails :late(minute(230))
  play(edit finder, "240")
  last = finder.finish()
  expect last.verdicts.is_empty() and last.best_slots == best
}

test "a late message counts for a night that has had no verdict" {
  var finder = Finder(setup_with_nights("0..100"))
  play(edit finder, "T 10..20; 150 vacant B; 200")
  expect finder.collect().verdicts.is_empty()
  expect play(edit finder, "50") fails :late(minute(200))
  play(edit finder, "U 210..211; 230")
  second = finder.collect()
  expect windows_of(second) == ["B 20-50 T outage"]
  expect verdicts_of(second) == ["unknown 20-50 T outage"] and finder.best_slots().is_empty()
}

test "a verdict waits for a window that's held back, and for a train that stands in the site" {
  (before, after, verdict) = each(
    ("100 vacant B; T 110..111; 115", "125", "fits 0-100 start T"),
    ("0 T enters B; 150", "160 T leaves B; 171", "blocked"),
  )

  var finder = Finder(setup_with_nights("0..100"))
  play(edit finder, before)
  expect finder.collect().verdicts.is_empty()
  play(edit finder, after)
  expect verdicts_of(finder.collect()) == [verdict]
}

test "finishing judges each night that began before the record ended" {
  nights = "0..70 100..200 300..400 500..600 700..800"
  reports = finished(setup_with_nights(nights), "T 110..130; U 310..330; 550 vacant B")
  expect verdicts_of(reports)
    == ["fits 0-70 start T", "fits 130-200 T U", "fits 330-400 U end", "unknown 500-550 U end"]
  expect slots_of(reports.best_slots) == ["30+10, clear 100 300, spoiled, unknown 0 500"]
  expect finished(setup_with_nights("0..100 100..200"), "100 vacant B").verdicts.size == 1
}

// Which stays are sure

test "only a train that was surely there blocks a night" {
  (layout, script, verdict) = each(
    ("ABCD", "45 T enters A; 55 T leaves C", "unknown 0-45 start T?"),
    ("ABCD", "45 T enters A; 50 T B C; 55 T leaves C", "blocked 50-100 T end"),
    ("ABCD", "10 T enters B; down; 90 T leaves B", "blocked 0-10 start T"),
    ("ABCD", "10 T enters B; 90 T B D; 91 T leaves D", "unknown 0-10 start T"),
    ("ABA", "10 T enters B; 85 vacant B; 90 T leaves B", "unknown 0-10 start T"),
    ("ABCD", "10 T enters B", "unknown 0-10 start T"),
  )

  reports = finished(setup_with_nights("0..100", 60m, layout), "{script}; 200 vacant B")
  expect verdicts_of(reports) == [verdict] and reports.best_slots.is_empty()
}

test "a refused message's train doesn't block a night" {
  var finder = Finder(setup_with_nights("0..100"))
  expect play(edit finder, "51; 50 T enters B") fails :late(minute(51))
  play(edit finder, "200 vacant B")
  reports = finder.finish()
  expect verdicts_of(reports) == ["unknown 0-50 start outage"] and reports.best_slots.is_empty()
}

test "a stay isn't sure if a refused message shows that it was broken, whenever that comes" {
  (news, outcome) = each(
    ("20 T B A", Outcome.unknown),
    ("10 T B A", :unknown),
    ("90 T A B", :unknown),
    ("80 T enters B", :unknown),
    ("20 T leaves B", :unknown),
    ("20 vacant B", :unknown),
    ("10 T A B", :blocked),
    ("90 T leaves B", :blocked),
    ("20 T in B", :blocked),
    ("20 U B D", :blocked),
    ("20 U C D", :blocked),
    ("5 U leaves B", :blocked),
  )

  // It's refused for having no label if it's in order, and otherwise for being late.
  var finder = Finder(setup_with_nights("0..100", 60m, "ABCD BA"))
  play(edit finder, "10 T enters B")
  words = news.words().list()
  if each(true, false) and words[1] != "vacant" {
    at = minute(words[0].to_int() else panic("not a time"))
    expect finder.push(at, event_of([""] + words[2..])) fails _
    play(edit finder, "90")
    expect finder.collect().verdicts.is_empty()
    play(edit finder, "90 T leaves B")
  } else {
    play(edit finder, "90 T leaves B; 95")
    expect play(edit finder, news) fails :late(_)
  }

  play(edit finder, "200 vacant B")
  expect outcomes_of(finder.finish()) == [outcome]
}

test "a message with no believable time breaks the stay that's under way, but not its reports" {
  (job, outcome) = each((60m, Outcome.unknown), (100m, Outcome.blocked))
  var finder = Finder(setup_with_nights("0..100", job, "ABA"))
  play(edit finder, "10 T enters B")
  step = event_of(["T", "A", "B"])
  if each(true, false) {
    finder.push_untimed(step)
  } else {
    expect finder.push(minute(9000), step) fails _
  }

  play(edit finder, "90 T leaves B; 200 vacant B")
  expect outcomes_of(finder.finish()) == [outcome]
}

test "a refused time far ahead that follows on from another breaks no stay that's under way" {
  (is_second, outcome) = each((false, Outcome.unknown), (true, Outcome.blocked))
  var finder = Finder(setup_with_nights("0..100"))
  play(edit finder, "10 T enters B")
  if is_second { expect play(edit finder, "3000") fails :future(minute(10)) }
  finder.push_malformed(minute(3001), :vacant("B"))
  play(edit finder, "90 T leaves B; 200 vacant B")
  expect outcomes_of(finder.finish()) == [outcome]
}

// Best slots

test "the best slot leaves out a night that has windows but no verdict yet" {
  var finder = Finder(setup_with_nights("0..100 100..200"))
  play(edit finder, "T 30..31; U 170..171; 190")
  expect windows_of(finder.collect()) == ["B 0-30 start T", "B 31-170 T U"]
  expect slots_of(finder.best_slots()) == ["31+9, clear 0, spoiled, unknown"]
}

test "a slot that overruns a short night is unknown on it, even if a train was there" {
  reports = finished(setup_with_nights("0..70 100..200"), "T 35..36; U 110..130; 300 vacant B")
  expect slots_of(reports.best_slots) == ["30+10, clear 100, spoiled, unknown 0"]
}

test "a spoiled night names each train once, in order of run, by a label that it had in the slot" {
  var finder = Finder(setup_with_nights("0..100 100..200"))
  play(edit finder, "S 0..20; 101 T enters A; 110 U enters B; 120 U in B becomes V; 125 V in B")
  play(edit finder, "130 V leaves B; 140 T A B; 150 T in B becomes W; 160 W leaves B; X 180..181")
  reports = finder.finish()
  expect slots_of(reports.best_slots) == ["20+20, clear 0, spoiled 100 T V, unknown"]
  expect reports.best_slots[0].spoiled[0].trains.map(train => train.run) == [2, 3]
}
