// Rebuilds train movements from signaling steps, and finds when work sites were free of traffic.
//
// The inbox puts messages in time order, and the rest of the Finder records them as they come due.
// The tracker marks wherever a train may have been, and each mark or outage is cut out of the
// timelines of the sites that it touches. A mark can reach into the past, so a window is held back
// until no later message could produce one that overlaps it.
//
// A refused message can reach further back than that, so it cuts whatever hasn't been given out. It
// changes no run. Its train is kept among the strays, and what it shows of the other trains is
// tried against their legs, which are their ways between two reports. src/refusals.stet has all
// that such a message costs.
//
// The planner is told of each window that's given out and each mark that's sure, and judges the
// nights from those.

part src/refusals

import ./src/causes { Cause, Train }
import ./src/checks { Checks }
import ./src/diary { Handover }
import ./src/events { Event }
import ./src/feed { Feed, Limits }
import ./src/hints { Hint }
import ./src/inbox { Inbox, Message, News, Refused }
import ./src/legs { Detour, Finding, Leg, Legs }
import ./src/nights { Night, are_in_order, is_valid_job }
import ./src/planner { Planner, Verdict }
import ./src/readings { Reading }
import ./src/runs { Run }
import ./src/sites { Site, Sites, Watched, Window, has_no_repeats }
import ./src/slots { BestSlot }
import ./src/strays { Strays }
import ./src/timeline { Span }
import ./src/track { Link, Section, Track, leads_into }
import ./src/tracker { Mark, Sighting, Tracker, began_as_train }

pub data Setup {
  sections: List<Text>,
  links: List<Link>,
  sites: List<Site>,
  limits: Limits,

  // When the record begins. The feed is taken to be up from then.
  start: Moment,
  nights: List<Night> = [],

  // The labels that signalers put up as reminders to themselves, which aren't trains.
  reminders: List<Text> = [],
}

pub type SetupProblem =
  | repeated_section(Text)
  | unknown_section(Text)  // A link or a site names a section that isn't in the map.
  | repeated_site(Text)
  | empty_site(Text)
  | invalid_limits
  | invalid_nights
  | invalid_job(Text)  // This site's job is negative, or longer than a night.
  | empty_reminder

// Why a message wasn't accepted.
pub type Refusal =
  | late(Moment)  // It's too far behind the latest message, whose time this is.
  | unknown_section(Text)
  | no_label
  | future(Moment)  // It's too far ahead of the latest message, whose time this is.

// The runs are in the order that they ended. The windows and verdicts are by site and then by time.
pub data Reports {
  runs: List<Run>,
  windows: List<Window>,
  verdicts: List<Verdict> = [],
  best_slots: List<BestSlot> = [],  // Only `finish` gives these.
}

// How far a site's windows have been reported, and what the rest are waiting for.
pub data Progress { site: Text, final_until: Moment, waiting_for: Obstacle }

pub type Obstacle =
  | section(Text)  // A hidden train may have been in this section of the site.
  | train(Train)   // This train may have got into the site since it was last reported.

pub type Finder {
  inbox: Inbox,
  feed: Feed,
  tracker: Tracker,
  checks: Checks,
  strays: Strays,
  legs: Legs,
  sites: Sites,
  planner: Planner,
}
  claim @feed.now <= @inbox.passed and @inbox.limits == @feed.limits
  claim @tracker.feed.now == @feed.now and @tracker.feed.horizon == @feed.horizon
  claim @tracker.feed.limits == @feed.limits and @tracker.marks.size == 0
  claim @checks.confirmed.size == @tracker.track.names.size
  claim @checks.follows(@feed) and @sites.ends_by(@feed.now)
  claim every site in @sites.all { site.fits(@tracker.track) }
  // A window is held until nothing can contradict it. So each one that was given out ended before
  // any outage could start, any hidden train could have been in the site, or any mark can reach.
  claim every site in @sites.all { site.timeline.settled <= @feed.horizon }
  claim every site in @sites.all {
    every section in site.sections { site.timeline.settled <= @checks.doubt(section) }
  }
  claim every site in @sites.all {
    every section, is_upstream in site.is_upstream {
      if is_upstream { site.timeline.settled <= @tracker.promised[section] }
    }
  }
  claim every method except [finish, close] { @sites.remembers(old @sites) }
  claim every method except [finish, close] {
    identical(@tracker.track, old @tracker.track)
      and identical(@tracker.reminders, old @tracker.reminders)
      and @feed.limits == old @feed.limits
  }
  // No message or outage is ever dropped.
  claim every method except [finish, close] {
    every news: News { @has_taken(news) or not (old self).has_taken(news) }
  }
  claim every pub method except [push, push_malformed, push_untimed, interrupt, finish] {
    identical(@feed, old @feed)
  }
  // Nothing changes a night that has been judged, and only windows that were given out count for
  // one.
  claim every method except [finish, close] { @planner.follows_from(old @planner) }
  claim every method except [collect, finish, close] { @planner.given == old @planner.given }

export fn Finder.new(setup: Setup) -> Finder fails SetupProblem {
  // It has the whole map, and watches every section of every site.
  claim if succeeds { result.tracker.track.has_map(setup.sections, setup.links) }
  claim if succeeds { result.sites.watches_all(setup.sites, result.tracker.track) }
  claim if succeeds {
    result.feed.now == setup.start
      and result.inbox.latest == setup.start
      and result.inbox.earliest == setup.start
      and result.feed.limits == setup.limits
      and every site in result.sites.all { site.is_new(setup.start) }
  }

  // It has just the reminders' labels that it was given, and none is empty.
  claim if succeeds {
    every label: Text {
      result.tracker.reminders.has(label) == setup.reminders.has(label)
    }
  }

  claim if setup.reminders.has("") { fails }
  claim if succeeds {
    result.planner.is_for(setup.sites, setup.nights) and result.planner.given.size == 0
  }

  if not setup.limits.are_valid() { fail :invalid_limits }
  if not are_in_order(setup.nights, setup.start) { fail :invalid_nights }
  if setup.reminders.any(label => label.is_empty()) { fail :empty_reminder }
  for site in setup.sites {
    if not is_valid_job(site.job, setup.nights) { fail :invalid_job(site.name) }
  }

  map = Track(setup.sections, setup.links) catch problem {
    match problem {
      :repeated_section(name) => fail :repeated_section(name)
      :unknown_section(name) => fail :unknown_section(name)
    }
  }

  watched = Sites(setup.sites, map, setup.start) catch problem {
    match problem {
      :repeated_site(name) => fail :repeated_site(name)
      :empty_site(name) => fail :empty_site(name)
      :unknown_section(name) => fail :unknown_section(name)
    }
  }

  clock = Feed(setup.start, setup.limits)
  Finder {
    inbox: Inbox(setup.start, setup.limits),
    feed: clock,
    tracker: Tracker(map, clock, setup.reminders),
    checks: Checks(setup.sections.size, setup.start),
    strays: Strays(setup.start),
    legs: Legs(),
    sites: watched,
    planner: Planner(setup.sites, setup.nights),
  }
}

// Takes the feed's next message. One that's refused may have told of a train, so it counts as an
// outage, which lasts until a message is accepted that's no earlier.
export fn Finder.push(edit self, at: Moment, event: Event) fails Refusal {
  spec message = Message { at, event }
  spec is_sound = not event.lacks_label()
    and not event.sections().any(name => (old @tracker.track).find(name) is none)
  spec is_leap = at > old @inbox.latest + 24h
    and at > old @inbox.latest + old @feed.limits.max_silence
    and not (old @inbox.leap is some(before) and before < at)
  spec is_new = not (old @inbox.accepted).has(message)

  claim fails == (at < old @inbox.earliest or not is_sound or is_leap)
  claim @inbox.latest == if succeeds { max(old @inbox.latest, at) } else { old @inbox.latest }
  claim @inbox.earliest == max(old @inbox.earliest, @inbox.latest - @feed.limits.max_delay)
  claim if fails or is_new {
    @inbox.leap == if is_sound and is_leap { at } else { none }
  }

  // An accepted message is taken once, and nothing is kept waiting for longer than it has to.
  claim if succeeds and is_new {
    @has_taken(:accepted(message)) and @inbox.accepted == old @inbox.accepted + [message]
  }

  claim if succeeds and not is_new { identical(self, old self) }
  claim if fails or is_new { @inbox.is_drained() }

  // A refusal is an outage from its own time or the latest, until a message that's no earlier.
  claim if fails {
    @inbox.is_down
      and @has_taken(:outage(Span { from: min(at, @inbox.latest), until: @inbox.latest }))
  }

  claim if succeeds and old @inbox.is_down {
    if is_new and at >= old @inbox.latest {
      @has_taken(:outage(Span { from: old @inbox.latest, until: (old @inbox).end_of_outage(at) }))
    } else {
      @inbox.is_down and @inbox.ahead == old @inbox.ahead
    }
  }

  claim if fails and at > @inbox.latest { @inbox.ahead == old @inbox.ahead + [at] }

  if @refusal(at, event) is some(reason) {
    @refuse(at, event, is_leap: reason is :future(_))
    fail reason
  }

  if @inbox.accept(Message { at, event }) { @record_due() }
}

fn Finder.refusal(self, at: Moment, event: Event) -> Refusal? {
  if at < @inbox.earliest { return :late(@inbox.latest) }
  if event.lacks_label() { return :no_label }
  for name in event.sections() {
    if @tracker.track.find(name) is none { return :unknown_section(name) }
  }

  if @inbox.timing(at) == :unusable { return :future(@inbox.latest) }
  none
}

// Takes what could be read of a message that the caller has found fault with. It counts as refused.
export fn Finder.push_malformed(edit self, at: Moment, event: Event) {
  claim @inbox.is_down and @inbox.latest == old @inbox.latest
  claim @has_taken(:outage(Span { from: min(at, @inbox.latest), until: @inbox.latest }))

  @refuse(at, event)
}

// Whether the news is waiting in the inbox, or has been recorded.
spec fn Finder.has_taken(self, news: News) -> Bool { @inbox.has(news) or @has_recorded(news) }

spec fn Finder.has_recorded(self, news: News) -> Bool {
  match news {
    :accepted(message) => message.at <= @feed.now
      and if message.event.has_own_label(@tracker.reminders) {
        every name in message.event.sections() {
          @tracker.track.find(name) is some(section)
            and @sites.were_busy(section, message.at, message.at)
        }
      }
    :outage(span) => span.until <= @feed.down_until and every site in @sites.all {
      every at: Moment {
        if span.from <= at < min(span.until, @feed.now) { not site.is_owed(at) }
      }
    }
    :refused(_) => true  // Its train is only tested.
  }
}

// Records all the news that no later message can come before.
fn Finder.record_due(edit self) {
  claim @inbox.is_drained() and @inbox.only_gave_out(old @inbox)
  claim @sites.has_released_as(old @sites)

  while @inbox.take_due() is some(news) {
    match news {
      :accepted(message) => @record(message.at, message.event)
      :refused(message) => @record_refused(message)
      :outage(span) => @record_outage(span)
    }
  }
}

// Moves the record on to an accepted message.
fn Finder.record(edit self, at: Moment, event: Event) {
  proved require @feed.now <= at <= @inbox.passed

  claim @feed.now == at and not @feed.is_down

  // A message about a train makes each site that has one of its sections busy.
  claim if event.has_own_label(@tracker.reminders) {
    every name in event.sections() {
      @tracker.track.find(name) is some(section) and @sites.were_busy(section, at, at)
    }
  }

  // Unless it has left, that's now its last report, which holds back the windows that it could
  // reach.
  claim if event.new_position() is some(train) and event.has_own_label(@tracker.reminders) {
    @tracker.track.find(train.section) is some(section)
      and @tracker.has_just_seen(train.label, section)
  }

  // If it's the only train with its label, those sites are busy since the report before, and so is
  // every route from where that was.
  claim if event.known_position() is some(train) and not @tracker.reminders.has(train.label) {
    @tracker.track.find(train.section) is some(section) and every seen: Sighting {
      if (old @tracker).is_only(seen) and seen.label == train.label {
        @sites.were_busy_between(@tracker.track, seen.section, section, seen.at, at)
      }
    }
  }

  // A step that skips sections makes every route between its ends busy.
  claim if event is :step(step) and not @tracker.reminders.has(step.label) {
    @tracker.track.find(step.from) is some(from)
      and @tracker.track.find(step.to) is some(to)
      and if not @tracker.track.next[from].has(to) {
        @sites.were_busy_between(@tracker.track, from, to, at, at) and every seen: Sighting {
          if (old @tracker).is_only(seen) and seen.label == step.label and seen.section == from {
            @sites.were_busy_between(@tracker.track, from, to, seen.at, at)
          }
        }
      }
  }

  // An outage is never quiet, at any site.
  claim if old @feed.is_down
      or old @feed.now < old @feed.down_until
      or at - old @feed.now > old @feed.limits.max_silence {
    every site in @sites.all { site.was_busy(Span { from: old @feed.now, until: at }) }
  }

  claim @feed.down_until == old @feed.down_until

  horizon = @feed.horizon
  if @feed.advance(at) is some(outage) {
    @sites.block_all(outage, :outage)
    @strays.limit_to(@feed.down_until)
  }

  @checks.advance(@feed)
  if @feed.horizon > horizon { block_strays(edit @sites, @strays.take_lost(@checks), at) }
  @tracker.advance(@feed)
  @tracker.follow(event)
  leg = @tracker.take_leg()
  spec marked = @tracker
  marks = @tracker.take_marks()
  @planner.add_stays(marks, @sites, at)
  @apply_report(leg, marks)
  proof marks_reach_sites(marked, @sites, at)

  // A reminder's label doesn't rule out a hidden train, even if it's taken for another train's.
  if event.has_only(@tracker.reminders) { return }
  for name in event.sections() {
    section = @tracker.section(name)
    if @tracker.has_just_checked(section) { @checks.add(section, at) }
  }
}

// Blocks what the tracker has marked. If that ends a leg, a refused message may have shown that its
// train went further. The marks come last, so that a window names the surest train that opened it.
fn Finder.apply_report(edit self, take leg: Leg?, marks: [Mark]) {
  proved require every mark in marks { mark.keeps(@tracker.promised, @feed.now) }

  claim identical(self, Finder { ..old self, legs: @legs, strays: @strays, sites: @sites })
  claim every mark in marks { is_recorded(mark, @sites, @feed.now) }
  claim @sites.has_released_as(old @sites)

  if take leg is some(ended) { @apply_findings(@legs.add(ended, @tracker.track, @feed)) }
  @apply_all(marks)
}

// Blocks what has passed of an outage, and keeps the feed down for the rest.
fn Finder.record_outage(edit self, span: Span) {
  claim @feed.is_down and @feed.now == old @feed.now
  claim @feed.down_until == max(old @feed.down_until, span.until)
  claim every site in @sites.all {
    site.was_busy(site.unreleased(Span { from: min(span.from, @feed.now), until: @feed.now }))
  }

  @feed.interrupt(span.until)
  @block_since(span.from)
}

// An outage reaches back to a late message's time, except for windows that were given out before.
fn Finder.block_since(edit self, since: Moment) {
  claim identical(self, Finder { ..old self, sites: @sites }) and @sites.has_released_as(old @sites)
  claim every site in @sites.all {
    site.was_busy(site.unreleased(Span { from: min(since, @feed.now), until: @feed.now }))
  }

  @sites.block_unreleased(@feed.now, _ => since)
}

// Takes a message that has no usable time. It counts as refused, at the latest accepted one's.
export fn Finder.push_untimed(edit self, event: Event) {
  claim @inbox.is_down and @inbox.latest == old @inbox.latest and @inbox.ahead == old @inbox.ahead

  @refuse(none, event)
}

// Says that the feed is down, from the latest message until the next that's no earlier.
export fn Finder.interrupt(edit self) {
  claim @inbox.is_down and @inbox.latest == old @inbox.latest and @inbox.ahead == old @inbox.ahead

  @inbox.interrupt(@inbox.latest)
  @record_due()
}

// Takes out the runs that have ended, and the windows and verdicts that no later message can
// change.
export fn Finder.collect(edit self) -> Reports {
  claim every window in result.windows {
    any site in @sites.all { site.gave_out(window) }
  }

  // No window reaches into an outage that's still in the inbox.
  claim every span: Span {
    if @inbox.has(:outage(span)) {
      every window in result.windows { window.until <= span.from }
    }
  }

  // No time is given twice, and no window is kept back once it's final.
  claim @sites.gave_just(old @sites, result.windows)
  claim every site in @sites.all {
    every gap in site.timeline.pending { not @is_final(site, gap.until) }
  }

  claim every run in result.runs { began_as_train(run.labels, @tracker.reminders) }
  claim @planner.given == old @planner.given + result.windows
  claim every verdict in result.verdicts { @planner.gave_new(old @planner, verdict) }

  @block_refused()
  block_strays(edit @sites, @strays.told, @feed.now)
  times = @progress().map(site => site.final_until)
  for position, until in times { @tracker.promise(@sites.all[position].is_upstream, until) }
  windows = @sites.release_each(times)
  @planner.add_windows(windows)
  Reports { runs: @tracker.take_runs(), windows, verdicts: @planner.judge(@sites, times) }
}

// Whether no train, hidden or known, could still turn out to have been in the site before then.
spec fn Finder.is_final(self, site: Watched, until: Moment) -> Bool {
  (every section in site.sections { until <= @checks.doubt(section) })
    and @tracker.has_seen_all(site.is_upstream, until)
}

// Says for each site why its latest windows can't be collected yet.
export fn Finder.progress(self) -> List<Progress> {
  claim result.size == @sites.all.size
  claim every i, site in @sites.all {
    result[i].site == site.name
      and result[i].final_until <= @feed.horizon
      and every until: Moment { @is_final(site, until) == (until <= result[i].final_until) }
  }

  sightings = @tracker.sightings()
  @sites.all.map(site => @progress_of(site, sightings))
}

// The best slot of each site that has one, over the nights whose verdicts have been given.
export fn Finder.best_slots(self) -> List<BestSlot> {
  claim every slot in result { @planner.has_best(slot) }

  @planner.best_slots()
}

// Ends the record at the latest message, and returns all that hasn't been collected. Whatever is
// still in doubt counts as occupied.
export fn Finder.finish(take self) -> Reports {
  spec before = old self

  // It returns just what `close` does, so all of that function's claims apply.
  claim Finder.close returned result
  claim has_no_repeats(result.windows)

  // No window overlaps a busy time, or any news that was still in the inbox.
  claim every window in result.windows {
    any site in before.sites.all {
      site.could_give(window) and every news: News {
        if before.inbox.has(news) { is_clear_of(window, site, before.tracker, news) }
      }
    }
  }

  @inbox.close()
  @record_due()
  prove every i, site in @sites.all {
    every window: Window, news: News {
      if site.could_give(window) and window.until <= @feed.now and before.inbox.has(news) {
        is_clear_of(window, before.sites.all[i], before.tracker, news)
      }
    }
  } by {
    if site.could_give(window) and window.until <= @feed.now and before.inbox.has(news) {
      recorded_is_clear(self, site, window, news)
    }
  }

  @close()
}

// No window that a site could still give overlaps news that has been recorded.
proof fn recorded_is_clear(finder: Finder, site: Watched, window: Window, news: News) {
  require finder.has_recorded(news) and finder.sites.all.has(site)
  require site.could_give(window) and window.until <= finder.feed.now
  claim is_clear_of(window, site, finder.tracker, news)
}

// Whether the window keeps out of an outage, or of the moment that a message has a train in its
// site.
spec fn is_clear_of(window: Window, site: Watched, following: Tracker, news: News) -> Bool {
  match news {
    :accepted(message) => if message.event.has_own_label(following.reminders)
        and window.from < message.at < window.until {
      every name in message.event.sections() {
        following.track.find(name) is some(section) and not site.sections.has(section)
      }
    }
    :outage(span) => max(window.from, span.from) >= min(window.until, span.until)
    :refused(_) => true
  }
}

// Ends the record once the inbox is empty.
fn Finder.close(take self) -> Reports {
  proved require every news: News { not @inbox.has(news) }

  spec before = old self

  // No window overlaps a busy time, a time that's in doubt, or another window.
  claim has_no_repeats(result.windows)
  claim every window in result.windows { window.until <= before.feed.now }
  claim every window in result.windows {
    any site in before.sites.all {
      site.could_give(window) and before.is_final_at_end(site, window.until)
    }
  }

  // All the other time is given, if no refused message's train is still about.
  claim if before.strays.told.is_empty() {
    every site in before.sites.all {
      every at: Moment {
        if site.is_owed(at) and at < before.feed.now and before.is_final_at_end(site, at + 1us) {
          site.is_given(at, result.windows)
        }
      }
    }
  }

  claim every run in result.runs { began_as_train(run.labels, before.tracker.reminders) }

  // The planner's claims apply to the rest.
  claim Planner.add_windows(windows: result.windows) called
  claim Planner.finish returned result.verdicts and Planner.best_slots returned result.best_slots

  @close_trains()
  spec closed = @sites
  doubts = @checks.doubts_at_end()
  windows = @sites.close(doubts, @feed.now)
  prove every window in windows {
    every i, site in closed.all {
      if site.could_give(window) and site.is_ruled_out(doubts, window.until) {
        before.sites.all[i].could_give(window)
          and before.is_final_at_end(before.sites.all[i], window.until)
      }
    }
  }

  prove every i, site in before.sites.all {
    every at: Moment {
      if before.strays.told.is_empty()
          and site.is_owed(at)
          and at < before.feed.now
          and before.is_final_at_end(site, at + 1us) {
        closed.all[i].is_owed(at) and closed.all[i].is_ruled_out(doubts, at + 1us)
      }
    }
  }

  @planner.add_windows(windows)
  verdicts = @planner.finish(@feed.now)
  Reports { runs: @tracker.take_runs(), windows, verdicts, best_slots: @planner.best_slots() }
}

// Like `is_final`, but every check counts, since there's no more news to wait for.
spec fn Finder.is_final_at_end(self, site: Watched, until: Moment) -> Bool {
  (every section in site.sections { @checks.is_checked_since(section, until) })
    and @tracker.has_seen_all(site.is_upstream, until)
}

// Gives up on each train that's still about, which may have been anywhere downstream.
fn Finder.close_trains(edit self) {
  claim identical(self, Finder { ..old self, tracker: @tracker, sites: @sites })
  claim @sites.has_released_as(old @sites)
  claim every site in @sites.all {
    every window: Window {
      if site.could_give(window) and window.until <= @feed.now {
        (old @tracker).has_seen_all(site.is_upstream, window.until)
      }
    }
  }

  claim every i, site in @sites.all {
    every at: Moment {
      if @strays.told.is_empty()
          and (old @tracker).has_seen_all(site.is_upstream, at + 1us)
          and at < @feed.now {
        site.stays_quiet(old @sites.all[i], at)
      }
    }
  }

  @tracker.finish()
  @apply_all(@tracker.take_marks())
  block_strays(edit @sites, @strays.told, @feed.now)
}

fn Finder.apply_all(edit self, marks: [Mark]) {
  proved require every mark in marks { mark.keeps(@tracker.promised, @feed.now) }

  claim identical(self, Finder { ..old self, sites: @sites })
  claim every mark in marks { is_recorded(mark, @sites, @feed.now) }
  claim @sites.has_released_as(old @sites)
  claim every i, site in @sites.all {
    every at: Moment {
      if every mark in marks { spares(mark, site, at) } { site.stays_quiet(old @sites.all[i], at) }
    }
  }

  for i, mark in marks {
    invariant identical(self, Finder { ..old self, sites: @sites })
    invariant @sites.remembers(old @sites)
    invariant @sites.has_released_as(old @sites)
    invariant every position, site in @sites.all {
      every at: Moment {
        if every mark in marks { spares(mark, site, at) } {
          site.stays_quiet(old @sites.all[position], at)
        }
      }
    }

    invariant every done in marks[..i] { is_recorded(done, @sites, @feed.now) }

    @apply(mark)
  }
}

spec fn is_recorded(mark: Mark, watched: Sites, now: Moment) -> Bool {
  every site in watched.all {
    match mark.extent {
      :within(from) => if site.sections.has(mark.section) {
        site.was_busy(Span { from, until: now })
      }
      :downstream(from) => if site.is_upstream.get(mark.section) == true {
        site.was_busy(Span { from, until: now })
      }
      :upstream => true
    }
  }
}

// Whether this is a lost train's mark that starts later, or can't get to the site.
spec fn spares(mark: Mark, site: Watched, at: Moment) -> Bool {
  mark.extent is :downstream(from) and (at < from or site.is_upstream.get(mark.section) == false)
}

fn Finder.apply(edit self, mark: Mark) {
  proved require mark.keeps(@tracker.promised, @feed.now)

  claim identical(self, Finder { ..old self, sites: @sites })
  claim is_recorded(mark, @sites, @feed.now) and @sites.has_released_as(old @sites)
  claim every i, site in @sites.all {
    every at: Moment {
      if spares(mark, site, at) { site.stays_quiet(old @sites.all[i], at) }
    }
  }

  (cause, until) = (Cause.train(mark.train), @feed.now)
  match mark.extent {
    :within(from) => @sites.block_section(mark.section, Span { from, until }, cause)
    :downstream(from) => @sites.block_downstream(mark.section, Span { from, until }, cause)
    :upstream => for section in @tracker.track.upstream(mark.section) {
      @sites.block_section(section, @doubtful_span(section), cause)
    }
  }
}

// Once a tracker's marks are recorded, the sites are busy wherever it has marked or lost a train.
proof fn marks_reach_sites(marked: Tracker, watched: Sites, now: Moment) {
  require every mark in marked.marks { is_recorded(mark, watched, now) }
  require every site in watched.all { site.fits(marked.track) }

  claim every section: Section, since: Moment {
    if marked.has_marked(section, since) or marked.has_lost(section, since) {
      watched.were_busy(section, since, now)
    }
  }

  claim every path: [Section], since: Moment {
    if marked.track.is_path(path) and marked.has_lost(path[0], since) {
      every i in 0..path.size { watched.were_busy(path[i], since, now) }
    }
  } by {
    prove every i in 0..path.size { watched.were_busy(path[i], since, now) } by {
      prove every site in watched.all {
        site.is_upstream[path[0]] or not site.is_upstream[path[i]]
      } by {
        leads_into(marked.track, site.is_upstream, path, i)
      }
    }
  }
}

// When a hidden train could have been in the section.
fn Finder.doubtful_span(self, section: Section) -> Span {
  Span { from: @checks.doubtful_since(section), until: @feed.now }
}

// No later mark on the site can start before `final_until`. A hidden train's starts where a
// section's doubt does, and a known train's starts when it was last seen.
fn Finder.progress_of(self, site: Watched, sightings: [Sighting]) -> Progress {
  proved require @tracker.is_listed_by(sightings)

  claim result.site == site.name and result.final_until <= @feed.horizon
  claim every until: Moment { @is_final(site, until) == (until <= result.final_until) }

  section = site.sections.min_by(section => @checks.doubtful_since(section))
    else panic("a site has a section")
  doubt = @checks.doubtful_since(section)
  oldest = sightings.first_where(seen => site.is_reachable_from(seen.section))
  if oldest is some(seen) and seen.at <= doubt {
    train = Train { run: seen.run, label: seen.label, evidence: :possible }
    return Progress { site: site.name, final_until: seen.at, waiting_for: :train(train) }
  }

  Progress {
    site: site.name,
    final_until: doubt,
    waiting_for: :section(@tracker.track.names[section]),
  }
}
