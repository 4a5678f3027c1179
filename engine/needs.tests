import random

// A member works for a call, and is open unless it's waiting for one.
data Modeled { call: CallId, awaited: CallId? = none }

fn needed_by(start: CallId, members: Map<Int, Modeled>) -> Set<CallId> {
  var needed = Set.of([start]), at = 0
  while at < needed.size {
    for _, member in members {
      if member.call == needed.key_at(at) and member.awaited is some(next) { needed.add(next) }
    }

    at += 1
  }

  needed
}

fn expect_work_is_found(
  edit needs: Needs<Int>,
  start: CallId,
  members: Map<Int, Modeled>,
  way: Way,
) {
  needed = needed_by(start, members)
  open = members.filter_map((name, member) => {
    if member.awaited is none and needed.has(member.call) { name } else { none }
  })

  // It passes no work that can't be reached from where it stops, unless it has a choice of ways.
  if needs.follow(start, way) is some(found) {
    later = needed_by(found, members)
    expect needed.has(found)
    expect way is :any_way or open.all(name => later.has(members[name].call))
  } else {
    expect open.is_empty()
  }

  if way is :any_way {
    member = needs.any_member(start, turn: members.size)
    expect if member is some(name) { open.has(name) } else { open.is_empty() }
  }
}

test "a turn goes to work that its call needs, and a call has ended just when there's none" (
  seed: u32,
) {
  var rng = random.new(seed), needs = Needs<Int>.new(), members = Map<Int, Modeled>()
  for name in 0..150 {
    open = members.filter_map((each, member) => if member.awaited is none { each } else { none })
    call_count = needs.calls.size
    actor = rng.choice(open) else {
      needs.begin(call_count)
      needs.note_open(call_count, name)
      members[name] = Modeled { call: call_count }
      continue
    }

    call = members[actor].call
    match rng.below(8) {
      0 | 1 => {
        needs.note_open(call, name)
        members[name] = Modeled { call }
      }
      2 => {
        needs.note_closed(call, actor)
        _ = members.swap_remove(actor)
      }
      // An answer wakes each caller, which opens a member for it and then goes back to waiting.
      3 => for at, caller in members.values().filter(member => member.awaited == call) {
        needs.note_wake(call)
        needs.note_open(caller.call, 1000 * name + at)
        members[1000 * name + at] = Modeled { call: caller.call }
      }
      kind => {
        awaited = if kind < 6 { call_count } else { rng.below(call_count) }
        needs.note_wait(call, awaited)
        needs.note_closed(call, actor)
        members[actor].awaited = awaited
        if awaited == call_count {
          needs.begin(awaited)
          needs.note_open(awaited, name)
          members[name] = Modeled { call: awaited }
        }
      }
    }

    expect_work_is_found(edit needs, rng.below(needs.calls.size), members, Way.all[rng.below(2)])
  }
}
