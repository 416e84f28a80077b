// Finds the slot that's clear on the most nights. A slot is known by its offset, which is how long
// after a night's start it begins.

import ./causes { Train }
import ./diary { Diary }
import ./nights { Night }

pub data BestSlot {
  site: Text,
  offset: Duration,

  // How much longer it could run, and stay clear on all of its clear nights.
  spare: Duration,
  clear: List<Night>,
  spoiled: List<SpoiledNight>,
  unknown: List<Night>,
}

// Each train that was surely in the site during the slot, in order of run.
pub data SpoiledNight { night: Night, trains: List<Train> }

// It's none if no slot is ever clear.
pub fn best_slot(site: Str, diaries: [Diary]) -> BestSlot? {
  offset = try best_offset(diaries)
  spare = diaries.filter_map(diary => diary.spare_at(offset)).min()
    else panic("the best slot is clear on some night")
  var best = BestSlot { site, offset, spare, clear: [], spoiled: [], unknown: [] }
  for diary in diaries {
    trains = diary.trains_at(offset)
    if diary.spare_at(offset) is not none {
      best.clear.push(diary.night)
    } else if trains.is_empty() {
      best.unknown.push(diary.night)
    } else {
      best.spoiled.push(SpoiledNight { night: diary.night, trains })
    }
  }

  best
}

// Each long window is clear for a range of offsets, and one night's ranges never meet. So the
// nights on which an offset is clear are as many as the ranges that have begun, less those that
// have ended.
fn best_offset(diaries: [Diary]) -> Duration? {
  var firsts = List<Duration>(), lasts = List<Duration>()
  for diary in diaries {
    for span in diary.quiet {
      firsts.push(span.from - diary.night.start)
      lasts.push(span.until - diary.night.start - diary.job)
    }
  }

  firsts.sort()
  lasts.sort()
  try firsts.max_by(offset => {
    firsts.partition_point(first => first <= offset) - lasts.partition_point(last => last < offset)
  })
}
