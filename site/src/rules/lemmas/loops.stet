// The facts about loops that loops.stet's proofs need.
part of loops

// A loop can be listed from any of its members.
pub proof fn listed_from(threads: [Int?], members: [Int], at: Int) {
  require is_loop(threads, members) and 0 <= at < members.size

  claim is_loop(threads, members[at..] + members[..at])
}

// Two loops that share a traveler are the same loop.
proof fn loops_never_cross(threads: [Int?], one: [Int], other: [Int], shared_member: Int) {
  require is_loop(threads, one) and is_loop(threads, other)
  require one.has(shared_member) and other.has(shared_member)

  claim every who in one { other.has(who) }

  if one.find(shared_member) is some(at) {
    prove every i in at..one.size { other.has(one[i]) }
  }
}

// The same, for every other loop at once.
proof fn is_the_only_loop(threads: [Int?], members: [Int]) {
  require is_loop(threads, members)

  claim every other: List<Int> {
    every who in members {
      if is_loop(threads, other) and other.has(who) { have_same_members(members, other) }
    }
  } by {
    loops_never_cross(threads, members, other, who)
    loops_never_cross(threads, other, members, who)
  }
}

// No unread tag can change a loop that has closed.
proof fn known_loop_is_real(threads: [Int?], members: [Int]) {
  require is_loop(threads, members)

  claim every tags: List<Int?> {
    every real: List<Int> {
      every who in members {
        if could_be(threads, tags) and is_loop(tags, real) and real.has(who) {
          have_same_members(members, real)
        }
      }
    }
  } by {
    loops_never_cross(tags, members, real, who)
    loops_never_cross(tags, real, members, who)
  }
}
