// Follows one phone's signal reports, to tell a neighbor that's really better from a brief spike.
import ./misses { Misses }
import ./names { Neighbor, Roster }
import ./policy { Decibels }

const min_reports = 3

pub type Dbm = Int where -200 <= it <= 0
pub type Thresholds = Map<Neighbor, Decibels>

// A time by one phone's own clock, from any starting point. It can't be mixed up with the cell's
// time, or with a length of time.
pub type PhoneTime = distinct Duration

fn PhoneTime.since(self, earlier: PhoneTime) -> Duration { @value - earlier.value }

// What a phone measured at one moment. The time is by the phone's own clock, so that one spike
// doesn't look like several when it's delayed, or when more than one neighbor passes it along.
pub data Report { at: PhoneTime, serving: Dbm, levels: Map<Neighbor, Dbm> }

// The latest reports, in each of which one neighbor beat this cell by more than its threshold.
data Lead { start: PhoneTime, report_count: Int, level: Dbm }

// A report that was accepted, and the settings that it was judged by.
pub data Heard { report: Report, thresholds: Thresholds, max_gap: Duration }

// How many reports had been heard when a neighbor last had to start its lead again.
pub spec data Restart { after: Int }

pub type Tracker {
  pub readonly latest: PhoneTime? = none,  // Before any report, this is what it was started with.
  leads: Map<Neighbor, Lead> = Map(),
  pub readonly reports: ProofOnly<List<Heard>> = proof_only([]),  // All that it has accepted.
  pub readonly restarts: ProofOnly<SpecMap<Neighbor, Restart>> = proof_only(SpecMap()),
}
  claim if @reports.last() is some(heard) { @latest == heard.report.at }

  // Time only goes forward.
  claim every heard in @reports { @latest is some(latest) and heard.report.at <= latest }

  claim every neighbor, lead in @leads {
    1 <= lead.report_count <= @reports.size
      and @reports[@reports.size - lead.report_count].report.at == lead.start
      and has_led_from(@reports, @reports.size - lead.report_count, neighbor)
  }

  // A lead has its neighbor's latest level, and counts only the reports since its restart.
  claim every _, restart in @restarts { 0 <= restart.after <= @reports.size }
  claim every neighbor, lead in @leads {
    @reports.last()?.report.levels.get(neighbor) == lead.level
      and @reports.size - lead.report_count >= @first_counted(neighbor)
  }

  // No lead is missed or cut short.
  claim every neighbor: Neighbor {
    every first in 0..@reports.size {
      if first >= @first_counted(neighbor) and has_led_from(@reports, first, neighbor) {
        @leads.get(neighbor) is some(lead)
          and lead.report_count >= @reports.size - first
          and lead.start <= @reports[first].report.at
      }
    }
  }

// The claims have their own numbers and tests, so that a slip in the code can't change them too.
spec fn leads_in(heard: Heard, neighbor: Neighbor) -> Bool {
  heard.report.levels.get(neighbor) is some(level)
    and heard.thresholds.get(neighbor) is some(threshold)
    and level > heard.report.serving + threshold
}

spec fn time_between(earlier: Heard, later: Heard) -> Duration {
  later.report.at.value - earlier.report.at.value
}

// The two are in order, and the gap between them isn't too long.
spec fn is_soon_after(earlier: Heard, later: Heard) -> Bool {
  earlier.report.at < later.report.at and time_between(earlier, later) <= later.max_gap
}

spec fn has_led_from(reports: [Heard], first: Int, neighbor: Neighbor) -> Bool {
  every i in 0..reports.size {
    (i < first or leads_in(reports[i], neighbor))
      and (i <= first or i == 0 or is_soon_after(reports[i - 1], reports[i]))
  }
}

pub spec fn Tracker.first_counted(self, neighbor: Neighbor) -> Int {
  @restarts.get(neighbor)?.after else 0
}

// The neighbor beat its threshold in each of the last three reports or more, and those cover at
// least `time` without a break. None is from before its lead was last forgotten.
pub spec fn Tracker.has_lasting_lead(self, neighbor: Neighbor, time: Duration) -> Bool {
  any first in 0..@reports.size {
    first >= @first_counted(neighbor)
      and @reports.size - first >= 3
      and time_between(@reports[first], @reports[@reports.size - 1]) >= time
      and has_led_from(@reports, first, neighbor)
  }
}

// There's a choice if any lead has lasted, and no such neighbor should have been asked first.
pub spec fn Tracker.is_best_choice(
  self,
  choice: Neighbor?,
  time: Duration,
  misses: Misses,
  roster: Roster,
) -> Bool {
  every other: Neighbor {
    if @has_lasting_lead(other, time) {
      choice is some(chosen)
        and @reports.last() is some(heard)
        and heard.report.levels.get(chosen) is some(level)
        and heard.report.levels.get(other) is some(other_level)
        and match (misses.latest(chosen, roster), misses.latest(other, roster)) {
          (none, none) => level >= other_level
          (none, some(_)) => true
          (some(_), none) => false
          (some(at), some(other_at)) => at < other_at or (at == other_at and level >= other_level)
        }
    }
  }
}

// This tracker is `before`, except that the neighbor has to earn its lead again.
pub spec fn Tracker.has_forgotten(self, before: Tracker, neighbor: Neighbor) -> Bool {
  every other: Neighbor {
    @first_counted(other)
      == if other == neighbor { before.reports.size } else { before.first_counted(other) }
  }
}

spec fn is_stronger(report: Report, neighbor: Neighbor) -> Bool {
  report.levels.get(neighbor) is some(level) and level > report.serving
}

// Whenever the neighbor was stronger than this cell, it was within one stretch shorter than `time`.
pub spec fn is_one_spike(reports: [Heard], neighbor: Neighbor, time: Duration) -> Bool {
  every a in reports {
    every b in reports {
      if is_stronger(a.report, neighbor) and is_stronger(b.report, neighbor) {
        time_between(a, b) < time
      }
    }
  }
}

// `latest` is the time of the phone's last report, if that carries on from an earlier session.
pub fn Tracker.new(latest: PhoneTime? = none) -> Tracker { Tracker { latest } }

// A stale report is a repeat, or was overtaken on its way. A clock that was reset looks the same.
pub fn Tracker.is_stale(self, report: Report) -> Bool {
  @latest is some(latest) and report.at <= latest
}

fn Report.is_led_by(self, neighbor: Neighbor, level: Dbm, thresholds: Thresholds) -> Bool {
  thresholds.get(neighbor) is some(threshold) and level - @serving > threshold
}

// Reports that are more than `max_gap` apart say nothing about the time between them.
pub fn Tracker.record(edit self, report: Report, thresholds: Thresholds, max_gap: Duration) {
  proved require not @is_stale(report)
  claim identical(@reports, old @reports + [Heard { report, thresholds, max_gap }])
  claim identical(@restarts, old @restarts)

  follows_on = @latest is some(latest) and report.at.since(latest) <= max_gap
  var leads = Map<Neighbor, Lead>()
  for neighbor, level in report.levels {
    if report.is_led_by(neighbor, level, thresholds) {
      leads[neighbor] = if follows_on and @leads.get(neighbor) is some(lead) {
        Lead { start: lead.start, report_count: lead.report_count + 1, level }
      } else {
        Lead { start: report.at, report_count: 1, level }
      }
    }
  }

  spec reports = @reports + [Heard { report, thresholds, max_gap }]
  prove every neighbor: Neighbor {
    if leads_in(Heard { report, thresholds, max_gap }, neighbor) {
      leads.get(neighbor) is some(lead)
        and if follows_on and @leads.get(neighbor) is some(was) {
          lead.report_count == was.report_count + 1 and lead.start == was.start
        } else {
          lead.report_count == 1 and lead.start == report.at
        }
    }
  }

  prove every neighbor: Neighbor {
    every first in 0..reports.size {
      if has_led_from(reports, first, neighbor) {
        leads_in(Heard { report, thresholds, max_gap }, neighbor)
          and (first == @reports.size or (follows_on and has_led_from(@reports, first, neighbor)))
      }
    }
  }

  @leads = leads
  @latest = report.at
  @reports = proof_only(@reports + [Heard { report, thresholds, max_gap }])
}

// Returns a neighbor whose lead has lasted. Those that have never missed the phone come first, and
// then the oldest miss. Among equals it's the strongest, and then the first in the last report.
pub fn Tracker.best_target(
  self,
  time_to_trigger: Duration,
  misses: Misses,
  roster: Roster,
) -> Neighbor? {
  claim if result is some(target) { @has_lasting_lead(target, time_to_trigger) }
  claim @is_best_choice(result, time_to_trigger, misses, roster)

  latest = try @latest
  lasting = @leads.entry_list().filter(entry => {
    entry.value.report_count >= min_reports and latest.since(entry.value.start) >= time_to_trigger
  })

  lasting.min_by(entry => {
    missed = misses.latest(entry.key, roster)
    (missed is not none, missed else 0s, -entry.value.level)
  })?.key
}

// Makes a neighbor earn its lead again.
pub fn Tracker.forget_lead(edit self, neighbor: Neighbor) {
  claim identical(@reports, old @reports) and @has_forgotten(old self, neighbor)
  claim @latest == old @latest

  @leads.swap_remove(neighbor)
  @restarts = proof_only(@restarts.with_entry(neighbor, Restart { after: @reports.size }))
}
