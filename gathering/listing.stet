// Turns the groups that a caller listed into groups of all the oscillations.

import ../emd { Decomposition }
import ./groups { Group, are_in_order }
import ./terms { are_listed_once, is_group, is_whole_and_finite }

// Each unlisted oscillation is a group by itself. They're all ordered by their lowest members.
pub fn with_unlisted(found: Decomposition, listed: [List<Int>]) -> List<Group> {
  proved require is_whole_and_finite(found), are_listed_once(listed, found.oscillations.size)
  claim every group in result { group.is_from(found) }
  claim are_in_order(result)

  count = found.oscillations.size
  var all = List<Group>()
  for number in 0..count {
    // Each group is added at its lowest member, so they come in order.
    invariant are_in_order(all)
    invariant every group in all {
      group.is_from(found) and group.members[0] < number and is_whole(group.members, listed)
    }

    members = group_of(number, listed, count)
    if members[0] == number { all.push(Group(found, members)) }
  }

  all
}

fn group_of(number: Int, listed: [List<Int>], count: Int) -> List<Int> {
  proved require 0 <= number < count, are_listed_once(listed, count)
  claim is_group(result, count) and is_whole(result, listed)

  group = listed.first_where(each => each.has(number)) else return [number]
  group.sorted()
}

// The members are those of a listed group, or one oscillation that's in none.
spec fn is_whole(members: [Int], listed: [List<Int>]) -> Bool {
  (any group in listed { is_permutation(members, group) })
    or (members.size == 1 and every group in listed { not group.has(members[0]) })
}
