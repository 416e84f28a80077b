// The nights on which work could be booked.

pub data Night { start: Moment, end: Moment }

pub fn Night.length(self) -> Duration { @end - @start }

// Whether each night has some length, and begins no earlier than the record or the last one's end.
pub fn are_in_order(nights: [Night], start: Moment) -> Bool {
  claim result == every i, night in nights {
    night.start < night.end and night.start >= if i == 0 { start } else { nights[i - 1].end }
  }

  var earliest = start
  for night in nights {
    if night.start < earliest or night.end <= night.start { return false }
    earliest = night.end
  }

  true
}

pub fn is_valid_job(job: Duration, nights: [Night]) -> Bool {
  claim result == (job >= 0s and every night in nights { job <= night.end - night.start })

  job >= 0s and nights.all(night => job <= night.length())
}
