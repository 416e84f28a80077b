// Keeps a diary of each night for each site that has a job, and gives each night's verdict once.

import ./diary { Diary, Handover, Outcome, Stay }
import ./nights { Night }
import ./sites { Site, Sites, Window }
import ./slots { BestSlot, best_slot }
import ./tracker { Mark }

// `longest` is the night's longest quiet stretch, which is a window that's cut to the night.
pub data Verdict { site: Text, night: Night, outcome: Outcome, longest: Window? }

// The plans are by their sites' names.
pub type Planner { plans: Map<Text, Plan> }

type Plan {
  diaries: List<Diary>,

  // How many of the nights have had their verdicts.
  judged: Size = 0,

  // These are kept for the stays that are still under way.
  handovers: List<Handover> = [],
}

pub fn Planner.new(sites: [Site], nights: [Night]) -> Planner {
  var plans = Map<Text, Plan>()
  for site in sites {
    if site.job == 0s { continue }
    plans[site.name] = Plan { diaries: nights.map(night => Diary(night, site.job)) }
  }

  Planner { plans }
}

// Notes the marks that are sure, at each site that includes their sections.
pub fn Planner.add_stays(edit self, marks: [Mark], sites: Sites, now: Moment) {
  if @plans.is_empty() { return }
  for mark in marks {
    from = mark.sure_since else continue
    for position in sites.by_section[mark.section] {
      edit plan = @plans.get(sites.all[position].name) else continue
      (run, label) = (mark.train.run, mark.train.label[..])
      plan.add_stay(Stay { run, label, section: mark.section, from, until: now })
    }
  }
}

// Notes one that only a refused message told of. It may come before or after the stay that it
// breaks.
pub fn Planner.add_handover(edit self, handover: Handover, sites: Sites) {
  for position in sites.by_section[handover.section] {
    edit plan = @plans.get(sites.all[position].name) else continue
    for edit diary in plan.diaries[plan.judged..] { diary.allow_for(handover) }
    plan.handovers.push(handover)
  }
}

// Notes the windows that are being given out.
pub fn Planner.add_windows(edit self, windows: [Window]) {
  for window in windows {
    if edit @plans.get(window.site) is some(plan) { plan.add_window(window) }
  }
}

// Gives the verdicts on the nights that have ended by each site's own time, and have no more
// windows to come.
pub fn Planner.judge(edit self, sites: Sites, times: [Moment]) -> List<Verdict> {
  var verdicts = List<Verdict>()
  for position, site in sites.all {
    edit plan = @plans.get(site.name) else continue
    plan.handovers.retain(handover => handover.at >= times[position])
    until = min(times[position], site.timeline.next_start())
    verdicts.append(plan.judge(site.name, night => night.end <= until))
  }

  verdicts
}

// Gives the rest, for the nights that began before the record ended.
pub fn Planner.finish(edit self, end: Moment) -> List<Verdict> {
  var verdicts = List<Verdict>()
  for site, edit plan in @plans {
    verdicts.append(plan.judge(site, night => night.start < end))
  }

  verdicts
}

pub fn Planner.best_slots(self) -> List<BestSlot> {
  @plans.filter_map((site, plan) => best_slot(site, plan.diaries[..plan.judged]))
}

fn Plan.add_stay(edit self, take stay: Stay) {
  for handover in @handovers { stay.allow_for(handover) }
  for i in @first_after(stay.from)..@diaries.size {
    if @diaries[i].night.start >= stay.until { break }
    @diaries[i].add_stay(stay)
  }
}

fn Plan.add_window(edit self, window: Window) {
  for i in @first_after(window.from)..@diaries.size {
    if @diaries[i].night.start >= window.until { break }
    @diaries[i].add_window(window)
  }
}

// The first night that's yet to be judged and ends after this time.
fn Plan.first_after(self, at: Moment) -> Size {
  @judged + @diaries[@judged..].partition_point(diary => diary.night.end <= at)
}

fn Plan.judge(edit self, site: Str, is_due: fn(Night) -> Bool) -> List<Verdict> {
  var verdicts = List<Verdict>()
  while edit @diaries.get(@judged) is some(diary) and is_due(diary.night) {
    diary.compact()
    (night, outcome) = (diary.night, diary.outcome())
    verdicts.push(Verdict { site, night, outcome, longest: diary.longest })
    @judged += 1
  }

  verdicts
}
