// How the silk is shared out. The frame and the spokes are paid for first, and the sticky threads
// are spaced to fit what's left.
import ./web { Silk }

// What the spiral may use when `owed` is still needed for other threads. A quarter of the rest is
// kept back for repairs.
pub fn for_spiral(reserve: Silk, owed: Silk) -> Silk {
  claim if owed <= reserve { result == (reserve - owed) * 3 / 4 }
  claim result == 0 or result + owed < reserve

  spare(reserve, owed) * 3 / 4
}

// One patch may use half of what's spare, so patches grow coarser as the reserve runs down.
pub fn for_patch(reserve: Silk, owed: Silk) -> Silk {
  claim if owed <= reserve { result == (reserve - owed) / 2 }
  claim result == 0 or result + owed < reserve

  spare(reserve, owed) / 2
}

pub fn spare(reserve: Silk, owed: Silk) -> Silk { max(reserve - owed, 0) }

// `costs` has the silk that each spacing would take, from the closest to the widest. This chooses
// the closest that the allowance pays for, or else the widest.
pub fn closest_affordable(costs: [Silk], allowance: Silk) -> Size {
  require not costs.is_empty()
  claim result < costs.size
  claim every closer in 0..result { costs[closer] > allowance }
  claim if costs.any(cost => cost <= allowance) { costs[result] <= allowance }

  costs.find_where(cost => cost <= allowance) else (costs.size - 1)
}

pub proof fn less_silk_never_winds_closer(costs: [Silk], less: Silk, more: Silk, owed: Silk) {
  require not costs.is_empty() and less <= more
  claim closest_affordable(costs, for_spiral(less, owed))
    >= closest_affordable(costs, for_spiral(more, owed))
}
