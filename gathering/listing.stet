// Turns the groups that a caller listed into groups of all the oscillations.

import ../emd { Decomposition }
import ./terms { are_in_range, is_whole_and_finite }
import ./groups { Group }

// Each unlisted oscillation is a group by itself. They're all ordered by their lowest members.
pub fn with_unlisted(found: Decomposition, listed: [List<Int>]) -> List<Group> {
  proved require is_whole_and_finite(found)
  proved require every group in listed { are_in_range(group, found.oscillations.size) }
  claim every group in result { group.is_from(found) }

  var all = List<Group>()
  for number in 0..found.oscillations.size {
    members = if listed.first_where(group => group.has(number)) is some(group) {
      group.sorted()
    } else {
      [number]
    }

    if members[0] == number { all.push(Group(found, members)) }
  }

  all
}
