// Follows one phone's signal reports, to tell a neighbor that's really better from a brief spike.
import ./names { Neighbor }
import ./policy { Decibels }

const min_reports = 3

// Reports that are further apart than this say nothing about the time between them.
const max_report_gap = 2s

pub type Dbm = Int where -200 <= it <= 0
pub type Thresholds = Map<Neighbor, Decibels>

// What a phone measured at one moment. The time is by the phone's own clock, so that one spike
// doesn't look like several when it's delayed, or when more than one neighbor passes it along.
pub data Report { at: Duration, serving: Dbm, levels: Map<Neighbor, Dbm> }

// The latest reports, in each of which one neighbor beat this cell by more than its threshold.
data Lead { since: Duration, reports: Int, level: Dbm }

pub type Tracker {
  latest: Duration? = none,
  leads: Map<Neighbor, Lead> = Map(),
  pub readonly history: ProofOnly<List<Report>> = proof_only([]),
}
  claim @latest == @history.last()?.at
  claim every neighbor, lead in @leads {
    1 <= lead.reports <= @history.size
      and @history[@history.size - lead.reports].at == lead.since
      and is_stronger_from(@history, @history.size - lead.reports, neighbor)
  }

spec fn is_stronger_from(history: [Report], first: Int, neighbor: Neighbor) -> Bool {
  every i in 0..history.size {
    i < first or (history[i].levels.get(neighbor) is some(level) and level > history[i].serving)
  }
}

// The neighbor was stronger than this cell in each of the last three reports or more, and those
// cover at least `time`.
pub spec fn has_stayed_stronger(history: [Report], neighbor: Neighbor, time: Duration) -> Bool {
  any first in 0..history.size {
    history.size - first >= 3
      and history[history.size - 1].at - history[first].at >= time
      and is_stronger_from(history, first, neighbor)
  }
}

pub fn Tracker.new() -> Tracker { Tracker {} }

// A stale report is a repeat, or was overtaken on its way. One from further back means that the
// phone's clock was reset, and has to be taken, or one bad time would block every later report.
pub fn Tracker.is_stale(self, report: Report) -> Bool {
  @latest is some(latest) and 0s <= latest - report.at <= max_report_gap
}

fn Report.is_led_by(self, neighbor: Neighbor, level: Dbm, thresholds: Thresholds) -> Bool {
  thresholds.get(neighbor) is some(threshold) and level - @serving > threshold
}

// Only such a report makes a tracker take more memory.
pub fn Tracker.has_new_leader(self, report: Report, thresholds: Thresholds) -> Bool {
  report.levels.any((neighbor, level) => {
    report.is_led_by(neighbor, level, thresholds) and not @leads.has(neighbor)
  })
}

pub fn Tracker.record(edit self, report: Report, thresholds: Thresholds) {
  claim identical(@history, old @history + [report])

  follows_on = @latest is some(latest) and 0s < report.at - latest <= max_report_gap
  var leads = Map<Neighbor, Lead>()
  for neighbor, level in report.levels {
    if report.is_led_by(neighbor, level, thresholds) {
      leads[neighbor] = if follows_on and @leads.get(neighbor) is some(lead) {
        Lead { since: lead.since, reports: lead.reports + 1, level }
      } else {
        Lead { since: report.at, reports: 1, level }
      }
    }
  }

  @leads = leads
  @latest = report.at
  @history = proof_only(@history + [report])
}

// Returns the strongest neighbor whose lead has lasted. A tie goes to the first in the last report.
pub fn Tracker.best_target(self, time_to_trigger: Duration) -> Neighbor? {
  claim if result is some(target) { has_stayed_stronger(@history, target, time_to_trigger) }

  latest = try @latest
  lasting = @leads.entry_list().filter(entry => {
    entry.value.reports >= min_reports and latest - entry.value.since >= time_to_trigger
  })

  lasting.max_by(entry => entry.value.level)?.key
}

// Makes a neighbor earn its lead again.
pub fn Tracker.forget_lead(edit self, neighbor: Neighbor) {
  claim identical(@history, old @history)

  @leads.swap_remove(neighbor)
}
