// Each neighbor's switching threshold, and the faults that have been counted against it.
import ./names { Neighbor }
import ./policy { Decibels, Policy }
import ./verdicts { Fault, Verdict }

pub type Tuner {
  pub readonly thresholds: Map<Neighbor, Decibels>,
  faults: Map<(Neighbor, Fault), Int> = Map(),
}

pub fn Tuner.new(policy: Policy, neighbors: [Neighbor]) -> Tuner {
  Tuner { thresholds: Map.of(neighbors, neighbor => (neighbor, policy.threshold)) }
}

pub fn Tuner.knows(self, neighbor: Neighbor) -> Bool { @thresholds.has(neighbor) }

pub fn Tuner.count(self, neighbor: Neighbor, fault: Fault) -> Int {
  @faults.get((neighbor, fault)) else 0
}

pub fn Tuner.learn(edit self, verdict: Verdict, policy: Policy) {
  proved require if verdict is :blame(_, blamed) { @knows(blamed) }
  claim counts_fault(old self, self, verdict)

  :blame(fault, neighbor) = verdict else return
  nudged = @thresholds[neighbor] + step(fault)
  @thresholds[neighbor] = nudged.clamp(policy.min_threshold, policy.max_threshold)
  @faults.increment((neighbor, fault))
}

// A lower threshold moves phones sooner.
table step(fault: Fault) -> Int {
  :too_late                                  => -1
  :too_early or :wrong_cell or :quick_return => 1
  :not_taken                                 => 0
}

// Only the blamed neighbor's threshold moves. It falls by 1 dB if the handover was late, and rises
// by 1 dB if it was hasty, unless it's at that limit already. Every fault is counted.
pub spec fn moves_as_told(before: Tuner, after: Tuner, verdict: Verdict?, policy: Policy) -> Bool {
  counts_fault(before, after, verdict) and every neighbor, was in before.thresholds {
    expected = match verdict {
      some(:blame(:not_taken, _)) => was
      some(:blame(:too_late, blamed)) if blamed == neighbor => max(was - 1, policy.min_threshold)
      some(:blame(_, blamed)) if blamed == neighbor => min(was + 1, policy.max_threshold)
      else => was
    }

    after.thresholds.get(neighbor) is some(threshold) and threshold == expected
  }
}

// A count stops at the largest Int, which no run can reach.
spec fn counts_fault(before: Tuner, after: Tuner, verdict: Verdict?) -> Bool {
  opaque

  every key: (Neighbor, Fault) {
    added = if verdict == Verdict.blame(key.1, key.0) { 1 } else { 0 }
    (after.faults.get(key) else 0) == min((before.faults.get(key) else 0) + added, Int.max_value())
  }
}
