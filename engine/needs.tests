import random

// A branch works for a memo, and is open unless it's waiting for one.
data Modeled { memo: MemoId, awaited: MemoId? = none }

fn needed_by(start: MemoId, branches: Map<Ticket, Modeled>) -> Set<MemoId> {
  var needed = Set.of([start]), at = 0
  while at < needed.size {
    for _, branch in branches {
      if branch.memo == needed.key_at(at) and branch.awaited is some(next) { needed.add(next) }
    }

    at += 1
  }

  needed
}

fn expect_work_is_found(
  edit needs: Needs,
  start: MemoId,
  branches: Map<Ticket, Modeled>,
  way: Way,
) {
  needed = needed_by(start, branches)
  open = branches.filter_map((ticket, branch) => {
    if branch.awaited is none and needed.has(branch.memo) { ticket } else { none }
  })

  // It passes no work that can't be reached from where it stops, unless it has a choice of ways.
  if needs.follow(start, way) is some(found) {
    later = needed_by(found, branches)
    expect needed.has(found)
    expect way is :any_way or open.all(ticket => later.has(branches[ticket].memo))
  } else {
    expect open.is_empty()
  }

  if way is :any_way {
    branch = needs.any_branch(start, turn: branches.size)
    expect if branch is some(ticket) { open.has(ticket) } else { open.is_empty() }
  }
}

test "a turn goes to work that its memo needs, and a memo has ended just when there's none" (
  seed: u32,
) {
  var rng = random.new(seed), needs = Needs.new(), branches = Map<Ticket, Modeled>()
  for ticket in 0..150 {
    open = branches.filter_map((each, branch) => if branch.awaited is none { each } else { none })
    memo_count = needs.memos.size
    actor = rng.choice(open) else {
      needs.begin(memo_count)
      needs.note_open(memo_count, ticket)
      branches[ticket] = Modeled { memo: memo_count }
      continue
    }

    memo = branches[actor].memo
    match rng.below(8) {
      0 | 1 => {
        needs.note_open(memo, ticket)
        branches[ticket] = Modeled { memo }
      }
      2 => {
        needs.note_closed(memo, actor)
        _ = branches.swap_remove(actor)
      }
      // An answer wakes each waiter, which opens a branch for it and then goes back to waiting.
      3 => for at, waiter in branches.values().filter(branch => branch.awaited == memo) {
        needs.note_wake(memo)
        needs.note_open(waiter.memo, 1000 * ticket + at)
        branches[1000 * ticket + at] = Modeled { memo: waiter.memo }
      }
      kind => {
        awaited = if kind < 6 { memo_count } else { rng.below(memo_count) }
        needs.note_wait(memo, awaited)
        needs.note_closed(memo, actor)
        branches[actor].awaited = awaited
        if awaited == memo_count {
          needs.begin(awaited)
          needs.note_open(awaited, ticket)
          branches[ticket] = Modeled { memo: awaited }
        }
      }
    }

    expect_work_is_found(edit needs, rng.below(needs.memos.size), branches, Way.all[rng.below(2)])
  }
}
