// How an actuator's index in the chain gives its place among the drives that are in automatic.
part of midrange

// With none in manual, the two are the same.
proof fn ranks_are_indexes(manual: [Drive?]) {
  require manual.count(drive => drive is none) == manual.size

  claim every i in 0..manual.size { manual[i] is none and automatic_before(manual, i) == i } by {
    rank_is_between(manual, i, manual.size)
  }
}

// Each actuator adds one to the ranks after it, if it's in automatic, and otherwise nothing.
proof fn rank_is_between(manual: [Drive?], early: Int, late: Int) {
  require 0 <= early < late <= manual.size

  spec next = automatic_before(manual, early) + Int(manual[early] is none)

  claim 0 <= automatic_before(manual, early) <= early
  claim next <= automatic_before(manual, late) <= next + (late - early - 1)
}
