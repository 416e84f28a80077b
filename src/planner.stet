// Keeps a diary of each night for each site that has a job, and gives each night's verdict once.

import ./diary { Diary, Handover, Outcome, Stay }
import ./nights { Night }
import ./sites { Site, Sites, Window }
import ./slots { BestSlot, best_slot, is_best }
import ./tracker { Mark }

// `longest` is the night's longest quiet stretch, which is a window that's cut to the night.
pub data Verdict { site: Text, night: Night, outcome: Outcome, longest: Window? }

// The plans are by their sites' names.
pub type Planner {
  plans: Map<Text, Plan>,

  // Every window that has been given out.
  pub readonly given: ProofOnly<List<Window>> = proof_only([]),
}
  claim every site, plan in @plans { plan.has_only(@given, site) }
  claim every method { @follows_from(old self) }
  claim every method except [add_windows] { @given == old @given }

type Plan {
  diaries: List<Diary>,

  // How many of the nights have had their verdicts.
  judged: Size = 0,

  // These are kept in time order, for the stays that are still under way. While refusals hold up
  // the site's progress, there can be thousands.
  handovers: List<Handover> = [],
}
  claim @judged <= @diaries.size

// Whether each window in its diaries is one of these, and is of this site.
spec fn Plan.has_only(self, windows: [Window], site: Str) -> Bool {
  every diary in @diaries {
    every window in diary.windows { window.site == site and windows.has(window) }
  }
}

// The nights and jobs stay the same, and nothing changes about a night that has been judged.
pub spec fn Planner.follows_from(self, before: Planner) -> Bool {
  (every site, _ in @plans { before.plans.has(site) })
    and every site, plan in before.plans { @plans.has(site) and @plans[site].follows_from(plan) }
}

spec fn Plan.follows_from(self, before: Plan) -> Bool {
  @judged >= before.judged
    and @diaries.size == before.diaries.size
    and every i, diary in before.diaries {
      @diaries[i].night == diary.night
        and @diaries[i].job == diary.job
        and (i >= before.judged or identical(@diaries[i], diary))
    }
}

// Whether this is the verdict on a night that has been judged since `before`.
pub spec fn Planner.gave_new(self, before: Planner, verdict: Verdict) -> Bool {
  @plans.get(verdict.site) is some(plan)
    and before.plans.get(verdict.site) is some(earlier)
    and any i in earlier.judged..plan.judged { verdict.is_on(plan.diaries[i]) }
}

spec fn Verdict.is_on(self, diary: Diary) -> Bool {
  @night == diary.night and diary.has_outcome(@outcome) and @longest == diary.longest
}

// Whether this is its site's best slot, over the nights that have been judged.
pub spec fn Planner.has_best(self, slot: BestSlot) -> Bool {
  @plans.get(slot.site) is some(plan)
    and is_best(plan.diaries[..plan.judged], slot.offset)
    and slot.describes(plan.diaries[..plan.judged])
}

// Whether each plan is for one of these sites, with its job and just these nights.
pub spec fn Planner.is_for(self, sites: [Site], nights: [Night]) -> Bool {
  (every site in sites { site.job == 0s or @plans.has(site.name) }) and every name, plan in @plans {
    plan.judged == 0 and plan.diaries.size == nights.size and any site in sites {
      site.name == name
        and every i, diary in plan.diaries { diary.night == nights[i] and diary.job == site.job }
    }
  }
}

pub fn Planner.new(sites: [Site], nights: [Night]) -> Planner {
  claim result.is_for(sites, nights) and result.given.size == 0

  var plans = Map<Text, Plan>()
  for site in sites {
    if site.job == 0s { continue }
    plans[site.name] = Plan { diaries: nights.map(night => Diary(night, site.job)) }
  }

  Planner { plans }
}

// Notes the marks that are sure, at each site that includes their sections.
pub fn Planner.add_stays(edit self, marks: [Mark], sites: Sites, now: Moment) {
  if @plans.is_empty() { return }
  for mark in marks {
    from = mark.sure_since else continue
    for position in sites.by_section[mark.section] {
      edit plan = @plans.get(sites.all[position].name) else continue
      (run, label) = (mark.train.run, mark.train.label[..])
      plan.add_stay(Stay { run, label, section: mark.section, from, until: now })
    }
  }
}

// Notes one that only a refused message told of. It may come before or after the stay that it
// breaks.
pub fn Planner.add_handover(edit self, handover: Handover, sites: Sites) {
  for position in sites.by_section[handover.section] {
    edit plan = @plans.get(sites.all[position].name) else continue
    for edit diary in plan.diaries[plan.judged..] { diary.cut_stays_by(handover) }
    plan.handovers.insert(plan.handovers_before(handover.at), handover)
  }
}

// Notes the windows that are being given out.
pub fn Planner.add_windows(edit self, windows: [Window]) {
  claim @given == old @given + windows

  @given = proof_only(@given + windows)
  for window in windows {
    if edit @plans.get(window.site) is some(plan) { plan.add_window(window) }
  }
}

// Gives the verdicts on the nights that have ended by each site's own time, and have no more
// windows to come.
pub fn Planner.judge(edit self, sites: Sites, times: [Moment]) -> List<Verdict> {
  claim every verdict in result { @gave_new(old self, verdict) }

  var verdicts = List<Verdict>()
  for position, site in sites.all {
    invariant @follows_from(old self) and every verdict in verdicts { @gave_new(old self, verdict) }

    edit plan = @plans.get(site.name) else continue
    plan.handovers.remove_range(0, plan.handovers_before(times[position]))
    until = min(times[position], site.timeline.next_start())
    verdicts.append(plan.judge(site.name, night => night.end <= until))
  }

  verdicts
}

// Gives the rest, for the nights that began before the record ended.
pub fn Planner.finish(edit self, end: Moment) -> List<Verdict> {
  claim every verdict in result { @gave_new(old self, verdict) }

  var verdicts = List<Verdict>()
  for site, edit plan in @plans {
    verdicts.append(plan.judge(site, night => night.start < end))
  }

  verdicts
}

pub fn Planner.best_slots(self) -> List<BestSlot> {
  claim every slot in result { @has_best(slot) }

  @plans.filter_map((site, plan) => best_slot(site, plan.diaries[..plan.judged]))
}

fn Plan.add_stay(edit self, take stay: Stay) {
  claim @follows_from(old self)
    and every i, diary in @diaries { diary.windows == old @diaries[i].windows }

  for handover in @handovers[@handovers_before(stay.from)..] { stay.cut_by(handover) }
  for i in @first_after(stay.from)..@diaries.size {
    if @diaries[i].night.start >= stay.until { break }
    @diaries[i].add_stay(stay)
  }
}

fn Plan.add_window(edit self, window: Window) {
  claim @follows_from(old self) and every i, diary in @diaries {
    every other in diary.windows { other == window or (old @diaries[i].windows).has(other) }
  }

  for i in @first_after(window.from)..@diaries.size {
    if @diaries[i].night.start >= window.until { break }
    @diaries[i].add_window(window)
  }
}

fn Plan.handovers_before(self, at: Moment) -> Size {
  @handovers.partition_point(handover => handover.at < at)
}

// The first night that's yet to be judged and ends after this time.
fn Plan.first_after(self, at: Moment) -> Size {
  @judged + @diaries[@judged..].partition_point(diary => diary.night.end <= at)
}

fn Plan.judge(edit self, site: Str, is_due: fn(Night) -> Bool) -> List<Verdict> {
  claim @follows_from(old self)
    and every i, diary in @diaries { diary.windows == old @diaries[i].windows }
  claim result.size == @judged - old @judged and every i, verdict in result {
    verdict.site == site and verdict.is_on(@diaries[old @judged + i])
  }

  var verdicts = List<Verdict>()
  while edit @diaries.get(@judged) is some(diary) and is_due(diary.night) {
    diary.compact()
    (night, outcome) = (diary.night, diary.outcome())
    verdicts.push(Verdict { site, night, outcome, longest: diary.longest })
    @judged += 1
  }

  verdicts
}
