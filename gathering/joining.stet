// Joins neighboring oscillations that are alike.

import ../emd { Decomposition }
import ./terms { is_whole_and_finite }
import ./groups { Group, are_in_order }

// Each oscillation starts as a group. While any neighbors' likeness reaches `least`, the likest are
// joined, or the faster pair on a tie.
pub fn join_alike(found: Decomposition, least: F64) -> List<Group> {
  proved require is_whole_and_finite(found)
  claim every group in result { group.is_from(found) }
  claim are_in_order(result)

  var all = List.filled_by(found.oscillations.size, number => Group(found, [number]))

  // Item k is the likeness of groups k and k + 1.
  var likenesses = List.filled_by(max(all.size - 1, 0), k => all[k].likeness(all[k + 1]))
  while likenesses.find_max_by(each => each) is some(k) and likenesses[k] >= least {
    invariant likenesses.size == max(all.size - 1, 0)
    invariant every group in all { group.is_from(found) }
    invariant follow_each_other(all)
    decreases all.size

    joined = Group(found, all[k].members + all[k + 1].members)
    all[k] = joined
    _ = all.remove(k + 1)

    _ = likenesses.remove(k)
    if k > 0 { likenesses[k - 1] = all[k - 1].likeness(all[k]) }
    if k < likenesses.size { likenesses[k] = all[k].likeness(all[k + 1]) }
  }

  all
}

// Every member of a group is below every member of a later one.
spec fn follow_each_other(all: [Group]) -> Bool {
  every later in 0..all.size {
    every earlier in 0..later {
      every a in all[earlier].members {
        every b in all[later].members { a < b }
      }
    }
  }
}
