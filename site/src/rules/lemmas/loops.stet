// The facts about loops that loops.stet's proofs need.
part of loops

// A loop can be listed from any of its members.
proof fn listed_from(threads: [Int?], members: [Int], at: Int) {
  require is_loop(threads, members) and 0 <= at < members.size

  claim is_loop(threads, members[at..] + members[..at])
}

// Two loops that share a traveler are the same loop.
proof fn loops_never_cross(threads: [Int?], one: [Int], other: [Int], shared_member: Int) {
  require is_loop(threads, one) and is_loop(threads, other)
  require one.has(shared_member) and other.has(shared_member)

  claim every who in one { other.has(who) }

  if one.find(shared_member) is some(at) {
    prove every i in at..one.size { other.has(one[i]) }
    prove other.has(one[0])
    prove every i in 0..one.size { other.has(one[i]) }
  }
}

// The same, for every other loop at once.
proof fn is_the_only_loop(threads: [Int?], members: [Int]) {
  require is_loop(threads, members)

  claim every other: List<Int> {
    every who in members {
      if is_loop(threads, other) and other.has(who) { have_same_members(members, other) }
    }
  } by {
    loops_never_cross(threads, members, other, who)
    loops_never_cross(threads, other, members, who)
  }
}

// No unread tag can change a loop that has closed.
proof fn known_loop_is_real(threads: [Int?], members: [Int]) {
  require is_loop(threads, members)

  claim every tags: List<Int?> {
    every real: List<Int> {
      every who in members {
        if could_be(threads, tags) and is_loop(tags, real) and real.has(who) {
          have_same_members(members, real)
        }
      }
    }
  } by {
    prove is_loop(tags, members)
    loops_never_cross(tags, members, real, who)
    loops_never_cross(tags, real, members, who)
  }
}

proof fn holder_and_owner_share_a_loop(
  threads: [Int?],
  tags: [Int?],
  members: [Int],
  holder: Int,
  owner: Int,
) {
  require could_be(threads, tags) and is_loop(tags, members)
  require 0 <= holder < threads.size and threads[holder] == owner

  claim members.has(holder) == members.has(owner)

  if members.find(holder) is some(at) {
    prove owner == members[if at + 1 < members.size { at + 1 } else { 0 }]
  }

  if members.find(owner) is some(at) {
    prove holder == members[if at > 0 { at - 1 } else { members.size - 1 }]
  }
}
