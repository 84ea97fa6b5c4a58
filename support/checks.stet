// How the scripts in test/ and slow/ report what's wrong, since a script can't use `expect`.

import cocluster { Clustering }

pub data Wrong { what: Text }

pub fn check(is_right: Bool, what: Str) {
  if not is_right { fail Wrong { what } }
}

// A line's kind is its number modulo `kinds`, on both sides.
pub fn check_groups_are_kinds(found: Clustering, kinds: Int) {
  for grouping in [found.rows(), found.columns()] {
    check(grouping.count() == kinds, "there's a group for each of {kinds} kinds")
    for line, group in grouping.group_of {
      check(group == grouping.group_of[line % kinds], "each line is with its kind")
    }
  }
}
