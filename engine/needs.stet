// Which memos wait for which, and so where to find the work that a waiter needs.
//
// A waiter stays until its memo has ended, so one memo never stops needing another before that. A
// memo has ended once neither it nor any that it needs has an open branch. Nothing can then give it
// another answer.

import ./memory { MemoId }
import ./schedule { Ticket }

pub type Needs {
  memos: List<Node> = [],
  round: Size = 0,  // Each round, `:any_way` picks again among the memos that a group waits for.
  follows_in_round: Size = 0,
}

// Memos that have been seen to wait for one another in a circle are one group, since each needs all
// of its work. Its leader has the `open`, `exits` and `position` for the whole group.
type Node {
  leader: MemoId,
  open: Set<Ticket> = Set(),
  exits: Set<MemoId> = Set(),  // What it waits for. Ended ones and its own are dropped when seen.
  position: Size = 0,          // Where it was in the last path that came to it.
  wake_count: Size = 0,
  shortcuts: [Shortcut?; 2] = [none, none],  // One for each Way.
}

// The memos that it skips are only waiting, and go on doing so until `to` wakes a waiter.
type Shortcut { to: MemoId, wake_count: Size, round: Size }

// How far to follow memos that have no open branch.
pub type Way =
  | only_way  // Until one waits for several others.
  | any_way   // All the way to an open branch.

pub fn Needs.new() -> Needs { Needs {} }

pub fn Needs.begin(edit self, memo: MemoId) {
  require memo == @memos.size

  @memos.push(Node { leader: memo })
}

pub fn Needs.note_open(edit self, memo: MemoId, ticket: Ticket) {
  @memos[@group_of(memo)].open.add(ticket)
}

pub fn Needs.note_closed(edit self, memo: MemoId, ticket: Ticket) {
  @memos[@group_of(memo)].open.swap_remove(ticket)
}

pub fn Needs.note_wait(edit self, memo: MemoId, awaited: MemoId) {
  @memos[@group_of(memo)].exits.add(awaited)
}

pub fn Needs.note_wake(edit self, awaited: MemoId) { @memos[awaited].wake_count += 1 }

// Returns the memo that a turn for `start` should go to, or none if `start` is found to have ended.
// `:any_way` always finds that out. On average, the time is about the square of a logarithm.
pub fn Needs.follow(edit self, start: MemoId, way: Way) -> MemoId? {
  if not @memos[@group_of(start)].open.is_empty() { return start }
  if way is :any_way { @count_toward_round() }

  var path: List<MemoId> = [start]
  while path.last() is some(memo) {
    group = @group_of(memo)
    @memos[group].position = path.size - 1
    if @next_after(memo, way) is some(next) {
      next_group = @group_of(next)
      position = @memos[next_group].position
      if position < path.size and @group_of(path[position]) == next_group {
        for each in path.split_off(position + 1) { @merge(next, each) }
      } else {
        path.push(next)
      }
    } else if @has_ended(group) {
      _ = path.pop()
    } else {
      @note_shortcuts(path, way)
      return memo
    }
  }

  none
}

// Returns an open branch whose work the memo needs, or none if the memo has ended. Any of them may
// come up, but not in proportion to its share.
pub fn Needs.any_branch(edit self, memo: MemoId, turn: Size) -> Ticket? {
  var group = @group_of(try @follow(memo, :any_way))
  dice = scrambled(turn)
  if dice % 2 == 0 and @any_exit(group, dice / 2) is some(exit) {
    group = @group_of(@follow(exit, :any_way) else group)
  }

  open = @memos[group].open
  open.key_at(dice / 2 % open.size)
}

// A new round drops the shortcuts for `:any_way`, and making them again may visit every memo. So a
// round lasts for one follow for each this many memos, which is then what a follow visits on
// average. Shorter rounds are slower, and longer ones leave the work that wasn't picked waiting
// longer. So it doesn't only affect speed: it can change the order of answers, and their steps.
const memos_per_follow = 8

fn Needs.count_toward_round(edit self) {
  @follows_in_round += 1
  if @follows_in_round > @memos.size / memos_per_follow {
    @round += 1
    @follows_in_round = 0
  }
}

// Returns a memo in another group, or none if a path stops here.
fn Needs.next_after(edit self, memo: MemoId, way: Way) -> MemoId? {
  group = @group_of(memo)
  if not @memos[group].open.is_empty() { return none }

  if @memos[memo].shortcuts[Int(way)] is some(shortcut)
      and shortcut.wake_count == @memos[shortcut.to].wake_count
      and (way is :only_way or shortcut.round == @round)
      and @is_exit(group, shortcut.to) {
    return shortcut.to
  }

  match way {
    :only_way => @only_exit(group)
    :any_way => @any_exit(group, scrambled(scrambled(@round) ^ group))
  }
}

fn Needs.only_exit(edit self, group: MemoId) -> MemoId? {
  first = try @exit_at(group, 0)
  if @exit_at(group, 1) is none { first } else { none }
}

fn Needs.any_exit(edit self, group: MemoId, dice: Int) -> MemoId? {
  while not @memos[group].exits.is_empty() {
    if @exit_at(group, dice % @memos[group].exits.size) is some(exit) { return exit }
  }

  none
}

// Drops exits from this place until there's a true one, or none is left there.
fn Needs.exit_at(edit self, group: MemoId, at: Size) -> MemoId? {
  while at < @memos[group].exits.size {
    exit = @memos[group].exits.key_at(at)
    if @is_exit(group, exit) { return exit }
    @memos[group].exits.swap_remove(exit)
  }

  none
}

fn Needs.is_exit(self, group: MemoId, memo: MemoId) -> Bool {
  other = @group_of(memo)
  other != group and not @has_ended(other)
}

fn Needs.has_ended(self, group: MemoId) -> Bool {
  @memos[group].open.is_empty() and @memos[group].exits.is_empty()
}

// Gives each memo a shortcut to the next that has a higher rank, as in a skip list. Shortcuts to
// the end of the path would all be lost each time that a memo there woke its waiter.
fn Needs.note_shortcuts(edit self, path: [MemoId], way: Way) {
  var lower = List<MemoId>()
  for to in path {
    shortcut = Shortcut { to, wake_count: @memos[to].wake_count, round: @round }
    while lower.last() is some(memo) and scrambled(memo) < scrambled(to) {
      @memos[memo].shortcuts[Int(way)] = shortcut
      _ = lower.pop()
    }

    lower.push(to)
  }
}

fn Needs.group_of(self, memo: MemoId) -> MemoId {
  var group = memo
  while @memos[group].leader != group { group = @memos[group].leader }
  group
}

// The leader is the one with the higher rank, which keeps the ways to it short.
fn Needs.merge(edit self, one: MemoId, other: MemoId) {
  var leader = @group_of(one), joining = @group_of(other)
  if scrambled(leader) < scrambled(joining) { swap(edit leader, edit joining) }

  @memos.edit_two(leader, joining, (kept, joined) => {
    joined.leader = leader
    absorb(edit kept.open, replace(edit joined.open, Set()))
    absorb(edit kept.exits, replace(edit joined.exits, Set()))
  })
}

// Goes through whichever set is smaller.
fn absorb<T: Plain + Key>(edit set: Set<T>, take other: Set<T>) {
  var smaller = other
  if smaller.size > set.size { swap(edit set, edit smaller) }
  set.add_all(smaller)
}

// Serves as a rank or a throw of dice, and is the same on every run.
fn scrambled(number: Size) -> Size {
  var bits = u64(number) *% 0x9e37_79b9_7f4a_7c15
  bits = (bits ^ (bits >> 32)) *% 0xbf58_476d_1ce4_e5b9
  Int((bits ^ (bits >> 29)) >> 8)
}
