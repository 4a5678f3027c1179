// Which remembered calls wait for which, and so where to find the work that a caller needs.
//
// A caller stays until its call has ended, so one call never stops needing another before that. A
// call has ended once neither it nor any that it needs has an open member. Nothing can then give it
// another answer.

// Calls are numbered as they're begun.
pub type CallId = Size

pub type Needs<Member: Plain + Key> {
  calls: List<Node<Member>> = [],
  round: Size = 0,  // Each round, `:any_way` picks again among the calls that a group waits for.
  follows_in_round: Size = 0,
}

// Calls that have been seen to wait for one another in a circle are one group, since each needs all
// of its work. Its leader has the `open`, `exits` and `position` for the whole group.
type Node<Member: Plain + Key> {
  leader: CallId,
  open: Set<Member> = Set(),
  exits: Set<CallId> = Set(),  // What it waits for. Ended ones and its own are dropped when seen.
  position: Size = 0,          // Where it was in the last path that came to it.
  wake_count: Size = 0,
  shortcuts: [Shortcut?; 2] = [none, none],  // One for each Way.
}

// The calls that it skips are only waiting, and go on doing so until `to` wakes a caller.
type Shortcut { to: CallId, wake_count: Size, round: Size }

// How far to follow calls that have no open member.
pub type Way =
  | only_way  // Until one waits for several others.
  | any_way   // All the way to an open member.

pub fn Needs.new() -> Needs<Member> { Needs {} }

pub fn Needs.begin(edit self, call: CallId) {
  require call == @calls.size

  @calls.push(Node { leader: call })
}

pub fn Needs.note_open(edit self, call: CallId, member: Member) {
  @calls[@group_of(call)].open.add(member)
}

pub fn Needs.note_closed(edit self, call: CallId, member: Member) {
  @calls[@group_of(call)].open.swap_remove(member)
}

pub fn Needs.note_wait(edit self, call: CallId, awaited: CallId) {
  @calls[@group_of(call)].exits.add(awaited)
}

pub fn Needs.note_wake(edit self, awaited: CallId) { @calls[awaited].wake_count += 1 }

// Returns the call that a turn for `start` should go to, or none if `start` is found to have ended.
// `:any_way` always finds that out. On average, the time is about the square of a logarithm.
pub fn Needs.follow(edit self, start: CallId, way: Way) -> CallId? {
  if not @calls[@group_of(start)].open.is_empty() { return start }
  if way is :any_way { @count_toward_round() }

  var path: List<CallId> = [start]
  while path.last() is some(call) {
    group = @group_of(call)
    @calls[group].position = path.size - 1
    if @next_after(call, way) is some(next) {
      next_group = @group_of(next)
      position = @calls[next_group].position
      if position < path.size and @group_of(path[position]) == next_group {
        for each in path.split_off(position + 1) { @merge(next, each) }
      } else {
        path.push(next)
      }
    } else if @has_ended(group) {
      _ = path.pop()
    } else {
      @note_shortcuts(path, way)
      return call
    }
  }

  none
}

// Returns an open member whose work the call needs, or none if the call has ended. Any of them may
// come up, but not in proportion to its share.
pub fn Needs.any_member(edit self, call: CallId, turn: Size) -> Member? {
  var group = @group_of(try @follow(call, :any_way))
  dice = scrambled(turn)
  if dice % 2 == 0 and @any_exit(group, dice / 2) is some(exit) {
    group = @group_of(@follow(exit, :any_way) else group)
  }

  open = @calls[group].open
  open.key_at(dice / 2 % open.size)
}

// A new round drops the shortcuts for `:any_way`, so it lasts long enough to pay for making them.
fn Needs.count_toward_round(edit self) {
  @follows_in_round += 1
  if @follows_in_round > @calls.size / 8 {
    @round += 1
    @follows_in_round = 0
  }
}

// Returns a call in another group, or none if a path stops here.
fn Needs.next_after(edit self, call: CallId, way: Way) -> CallId? {
  group = @group_of(call)
  if not @calls[group].open.is_empty() { return none }

  if @calls[call].shortcuts[Int(way)] is some(shortcut)
      and shortcut.wake_count == @calls[shortcut.to].wake_count
      and (way is :only_way or shortcut.round == @round)
      and @is_exit(group, shortcut.to) {
    return shortcut.to
  }

  match way {
    :only_way => @only_exit(group)
    :any_way => @any_exit(group, scrambled(scrambled(@round) ^ group))
  }
}

fn Needs.only_exit(edit self, group: CallId) -> CallId? {
  first = try @exit_at(group, 0)
  if @exit_at(group, 1) is none { first } else { none }
}

fn Needs.any_exit(edit self, group: CallId, dice: Int) -> CallId? {
  while not @calls[group].exits.is_empty() {
    if @exit_at(group, dice % @calls[group].exits.size) is some(exit) { return exit }
  }

  none
}

// Drops exits from this place until there's a true one, or none is left there.
fn Needs.exit_at(edit self, group: CallId, at: Size) -> CallId? {
  while at < @calls[group].exits.size {
    exit = @calls[group].exits.key_at(at)
    if @is_exit(group, exit) { return exit }
    @calls[group].exits.swap_remove(exit)
  }

  none
}

fn Needs.is_exit(self, group: CallId, call: CallId) -> Bool {
  other = @group_of(call)
  other != group and not @has_ended(other)
}

fn Needs.has_ended(self, group: CallId) -> Bool {
  @calls[group].open.is_empty() and @calls[group].exits.is_empty()
}

// Gives each call a shortcut to the next that has a higher rank, as in a skip list. Shortcuts to
// the end of the path would all be lost each time that a call there woke its caller.
fn Needs.note_shortcuts(edit self, path: [CallId], way: Way) {
  var lower = List<CallId>()
  for to in path {
    shortcut = Shortcut { to, wake_count: @calls[to].wake_count, round: @round }
    while lower.last() is some(call) and scrambled(call) < scrambled(to) {
      @calls[call].shortcuts[Int(way)] = shortcut
      _ = lower.pop()
    }

    lower.push(to)
  }
}

fn Needs.group_of(self, call: CallId) -> CallId {
  var group = call
  while @calls[group].leader != group { group = @calls[group].leader }
  group
}

// The leader is the one with the higher rank, which keeps the ways to it short.
fn Needs.merge(edit self, one: CallId, other: CallId) {
  var leader = @group_of(one), joining = @group_of(other)
  if scrambled(leader) < scrambled(joining) { swap(edit leader, edit joining) }

  @calls.edit_two(leader, joining, (kept, joined) => {
    joined.leader = leader
    absorb(edit kept.open, replace(edit joined.open, Set()))
    absorb(edit kept.exits, replace(edit joined.exits, Set()))
  })
}

// Goes through whichever set is smaller.
fn absorb<T: Plain + Key>(edit set: Set<T>, take other: Set<T>) {
  var smaller = other
  if smaller.size > set.size { swap(edit set, edit smaller) }
  set.add_all(smaller)
}

// Serves as a rank or a throw of dice, and is the same on every run.
fn scrambled(number: Size) -> Size {
  var bits = u64(number) *% 0x9e37_79b9_7f4a_7c15
  bits = (bits ^ (bits >> 32)) *% 0xbf58_476d_1ce4_e5b9
  Int((bits ^ (bits >> 29)) >> 8)
}
