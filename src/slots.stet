// Finds the slot that's clear on the most nights. A slot is known by its offset, which is how long
// after a night's start it begins.

import ./causes { Train }
import ./diary { Diary }
import ./nights { Night }

pub data BestSlot {
  site: Text,
  offset: Duration,

  // How much longer it could run, and stay clear on all of its clear nights.
  spare: Duration,
  clear: List<Night>,
  spoiled: List<SpoiledNight>,
  unknown: List<Night>,
}

// Each train that was surely in the site during the slot, in order of run.
pub data SpoiledNight { night: Night, trains: List<Train> }

spec fn clear_count(diaries: [Diary], offset: Duration) -> Int {
  diaries.count(diary => diary.is_clear(offset, 0s))
}

// Whether no slot is clear on more nights, and no earlier one on as many.
pub spec fn is_best(diaries: [Diary], offset: Duration) -> Bool {
  clear_count(diaries, offset) > 0 and every other: Duration {
    clear_count(diaries, other) + Int(other < offset) <= clear_count(diaries, offset)
  }
}

// Whether it lists each night once, and rightly.
pub spec fn BestSlot.describes(self, diaries: [Diary]) -> Bool {
  @clear.size == clear_count(diaries, @offset)
    and @clear.size + @spoiled.size + @unknown.size == diaries.size
    and (every night in @clear {
      any diary in diaries { diary.night == night and diary.is_clear(@offset, @spare) }
    })
    and (every spoiled in @spoiled {
      spoiled.trains.size > 0 and any diary in diaries {
        diary.night == spoiled.night
          and diary.has_slot(@offset)
          and every train in spoiled.trains { diary.is_spoiled_by(train, @offset) }
      }
    })
    and every night in @unknown {
      any diary in diaries {
        diary.night == night
          and not diary.is_clear(@offset, 0s)
          and not (diary.has_slot(@offset) and diary.is_spoiled(@offset))
      }
    }
}

// It's none if no slot is ever clear.
pub fn best_slot(site: Str, diaries: [Diary]) -> BestSlot? {
  claim (result is none) == every offset: Duration { clear_count(diaries, offset) == 0 }
  claim if result is some(best) {
    best.site == site and is_best(diaries, best.offset) and best.describes(diaries)
  }

  offset = try best_offset(diaries)
  spare = diaries.filter_map(diary => diary.spare_at(offset)).min()
    else panic("the best slot is clear on some night")
  var best = BestSlot { site, offset, spare, clear: [], spoiled: [], unknown: [] }
  for diary in diaries {
    trains = diary.trains_at(offset)
    if diary.spare_at(offset) is not none {
      best.clear.push(diary.night)
    } else if trains.is_empty() {
      best.unknown.push(diary.night)
    } else {
      best.spoiled.push(SpoiledNight { night: diary.night, trains })
    }
  }

  best
}

// Each long window is clear for a range of offsets, and one night's ranges never meet. So the
// nights on which an offset is clear are as many as the ranges that have begun, less those that
// have ended.
fn best_offset(diaries: [Diary]) -> Duration? {
  claim if result is some(offset) { offset >= 0s and is_best(diaries, offset) }
  claim if result is none {
    every offset: Duration { clear_count(diaries, offset) == 0 }
  }

  var firsts = List<Duration>(), lasts = List<Duration>()
  for i, diary in diaries {
    // Each night that's clear at an offset has just one range that's open there.
    invariant every offset: Duration {
      open_count(firsts, lasts, offset) == clear_count(diaries[..i], offset)
    }

    invariant every first in firsts {
      any done in diaries { done.is_clear(first, 0s) }
    }

    for j, span in diary.quiet {
      invariant every offset: Duration {
        open_count(firsts, lasts, offset)
          == clear_count(diaries[..i], offset) + Int(diary.has_room(diary.quiet[..j], offset))
      }

      firsts.push(span.from - diary.night.start)
      lasts.push(span.until - diary.night.start - diary.job)
    }
  }

  firsts.sort()
  lasts.sort()
  prove every offset: Duration {
    open_count(firsts, lasts, offset) == clear_count(diaries, offset)
  }

  prove every first in firsts { clear_count(diaries, first) > 0 }
  prove every offset: Duration {
    clear_count(diaries, offset) == 0 or any first in firsts {
      first <= offset and clear_count(diaries, offset) <= clear_count(diaries, first)
    }
  } by {
    peaks_at_a_first(firsts, lasts, offset)
  }

  best = try busiest(firsts, lasts)
  prove every first in firsts {
    clear_count(diaries, first) + Int(first < best) <= clear_count(diaries, best)
  }

  best
}

// An offset is in no more ranges than the last start before it.
proof fn peaks_at_a_first(firsts: [Duration], lasts: [Duration], offset: Duration) {
  claim open_count(firsts, lasts, offset) <= 0 or any first in firsts {
    first <= offset and open_count(firsts, lasts, offset) <= open_count(firsts, lasts, first)
  }

  if firsts.filter(first => first <= offset).max() is some(latest) {
    count_same(firsts, first => first <= offset, first => first <= latest)
  }
}

spec fn open_count(firsts: [Duration], lasts: [Duration], offset: Duration) -> Int {
  firsts.count(first => first <= offset) - lasts.count(last => last < offset)
}

// The earliest offset that's in the most ranges, given their two ends in order.
fn busiest(firsts: [Duration], lasts: [Duration]) -> Duration? {
  proved require firsts.is_sorted() and lasts.is_sorted()

  claim (result is none) == firsts.is_empty()
  claim if result is some(offset) {
    firsts.has(offset) and every other in firsts {
      open_count(firsts, lasts, other) + Int(other < offset) <= open_count(firsts, lasts, offset)
    }
  }

  try firsts.max_by(offset => count_open(firsts, lasts, offset))
}

fn count_open(firsts: [Duration], lasts: [Duration], offset: Duration) -> Int {
  proved require firsts.is_sorted() and lasts.is_sorted()

  claim result == open_count(firsts, lasts, offset)

  firsts.partition_point(first => first <= offset) - lasts.partition_point(last => last < offset)
}
