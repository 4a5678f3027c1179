// Gives out the turns that don't go to the line. schedule.stet says how the files fit together.
//
// They're divided by choice. The query has one tree of choices, and so does each memo's work. A
// waiter keeps its share, and passes its turns on to its memo's tree. So a memo's work gets the
// turns of all who need it, whoever made the call first.

import ./choice_trees { ChoiceTrees, NodeId, TreeId }
import ./memory { MemoId }
import ./needs { Needs, Way }
import ./schedule { Ticket }

pub type Shares {
  trees: ChoiceTrees<Member> = ChoiceTrees.new(),
  needs: Needs = Needs.new(),
  waiters: Map<WaiterId, WaiterSeat> = Map(),
  next_waiter: Size = 0,
  folded: Map<MemoId, List<WaiterId>> = Map(),  // By the memo whose work they all need next.
  turn_count: Size = 0,
}

type Member = open(Ticket) | waiter(WaiterId)

// Where an open branch has its share.
pub type Seat { leaf: NodeId, works_for: MemoId? = none }

// Names a waiter until it wakes, and is never used again.
pub type WaiterId = Size

// Where a waiter has its share.
//
// A loop that makes an endless call each time round leaves a waiter each time, inside the last
// one's choice. If each took half of what was left, the loop would starve. But a waiter needs no
// share while an outer one passes its own, larger share to the same work. So it's folded away into
// the waiter just outside it, and is put back before anything can wake it.
type WaiterSeat {
  memo: MemoId,
  works_for: MemoId?,
  seating: Seating,
  inner: List<WaiterId> = [],  // Those that are folded into this one, from the outermost.
}

// One that's folded away knows what into, and whether it was a chooser.
type Seating = seated(NodeId) | folded(WaiterId, Bool)

const query_tree = 0

fn tree_of(memo: MemoId) -> TreeId { memo + 1 }

// The next three trade fairness against the time that one turn takes, and no value is special. They
// don't only affect speed: changing one keeps the same answers, but can change their order and
// their steps.

// A hop takes a turn from a waiter to a memo's tree. Memos that each wait for several others can go
// round in circles, or go on very deep. So the last hop of each run skips to a memo that has an
// open branch, without dividing the share on the way. By then, 15 choices between two memos have
// cut it to one part in 32,768. LIMITS.md gives this limit to callers.
const hops_in_run = 16

// That memo's tree can lead to another waiter, so the third run ends right at a branch.
const most_hops = 3 * hops_in_run

// How far out a waiter looks for one that needs the same work, and so how many different endless
// calls a loop can go round and still keep a share. Each of them halves that share, so with 8 of
// them it's already down to one part in 256.
const most_outer_waiters = 8

pub fn Shares.new() -> Shares { Shares {} }

// A turn that's on its way to an open branch. It's to be divided among the members under `from`.
type Route { from: NodeId, hops: Size = 1 }

// Returns the branch whose turn it is, or none if the query's tree is empty.
pub fn Shares.next_turn(edit self) -> Ticket? {
  @turn_count += 1
  var route = try @new_route()
  loop {
    leaf = @trees.next_turn(route.from)
    match @trees.member(leaf) {
      :open(ticket) => return ticket
      :waiter(waiter) => match @pass_on(waiter, leaf, route.hops) {
        :to_branch(ticket) => return ticket
        :to_tree(root) => route = Route { from: root, hops: route.hops + 1 }
        :has_ended => route = try @drop_ended(waiter, leaf, route)
      }
    }
  }
}

fn Shares.new_route(self) -> Route? { Route { from: try @trees.root(query_tree) } }

// Where a waiter's turn goes, unless its memo has ended.
type Hop = to_tree(NodeId) | to_branch(Ticket) | has_ended

inline fn Shares.pass_on(edit self, waiter: WaiterId, leaf: NodeId, hops: Size) -> Hop {
  memo = @waiters[waiter].memo
  if hops == most_hops {
    ticket = @needs.any_branch(memo, @turn_count) else return :has_ended
    return :to_branch(ticket)
  }

  way = if hops % hops_in_run == 0 { Way.any_way } else { Way.only_way }
  needed = @needs.follow(memo, way) else return :has_ended
  if way is :only_way { @fold_if_covered(waiter, leaf, needed) }
  :to_tree(@trees.root(tree_of(needed)) else panic("a memo that hasn't ended has a tree"))
}

// Removes a waiter whose memo has ended. The rest of its choice gets the turn, or if it was the
// last of its tree, the turn starts again.
fn Shares.drop_ended(edit self, waiter: WaiterId, leaf: NodeId, route: Route) -> Route? {
  _ = @unseat(waiter)
  if @trees.remove(leaf) is some(rest) { Route { ..route, from: rest } } else { @new_route() }
}

pub fn Shares.add_first(edit self, ticket: Ticket) -> Seat {
  Seat { leaf: @trees.add_tree(query_tree, :open(ticket)) }
}

// Returns the seat for a branch that has left its work to begin a memo's.
pub fn Shares.begin_memo(edit self, seat: Seat, memo: MemoId, ticket: Ticket) -> Seat {
  @remove(seat, ticket)
  @needs.begin(memo)
  @opened(Seat { leaf: @trees.add_tree(tree_of(memo), :open(ticket)), works_for: memo }, ticket)
}

pub fn Shares.split(edit self, chooser: Seat, ticket: Ticket) -> Seat {
  @opened(Seat { ..chooser, leaf: @trees.split(chooser.leaf, :open(ticket)) }, ticket)
}

// Adds a waiter for the memo. Once woken, it carries on with the choice that `chooser` is making.
pub fn Shares.add_waiter(edit self, chooser: Seat, memo: MemoId) -> WaiterId {
  if chooser.works_for is some(own) { @needs.note_wait(own, memo) }

  waiter = @next_waiter
  @next_waiter += 1
  leaf = @trees.hand_over(chooser.leaf, :waiter(waiter))
  @waiters[waiter] = WaiterSeat { memo, works_for: chooser.works_for, seating: :seated(leaf) }
  waiter
}

// Puts a branch in a waiter's seat. The memo can't have ended, since it has just had an answer.
pub fn Shares.wake(edit self, waiter: WaiterId, ticket: Ticket) -> Seat {
  memo = @waiters[waiter].memo
  @needs.note_wake(memo)
  for each in @folded.swap_remove(memo) else [] { @put_back(each) }

  seat = @unseat(waiter)
  @trees.set_member(seat.leaf, :open(ticket))
  @opened(seat, ticket)
}

pub fn Shares.end_choice(edit self, chooser: Seat) { @trees.end_choice(chooser.leaf) }

pub fn Shares.hasten(edit self, chooser: Seat) { @trees.hasten(chooser.leaf) }

pub fn Shares.remove(edit self, seat: Seat, ticket: Ticket) {
  _ = @trees.remove(seat.leaf)
  if seat.works_for is some(memo) { @needs.note_closed(memo, ticket) }
}

fn Shares.opened(edit self, seat: Seat, ticket: Ticket) -> Seat {
  if seat.works_for is some(memo) { @needs.note_open(memo, ticket) }
  seat
}

// Folds the waiter away, if an outer one's turns go to the same memo as its own.
fn Shares.fold_if_covered(edit self, waiter: WaiterId, leaf: NodeId, needed: MemoId) {
  (nearest, nearest_leaf) = @outer_waiter(leaf) else return
  var outer = nearest, outer_leaf = nearest_leaf
  for _ in 0..most_outer_waiters {
    if @needs.follow(@waiters[outer].memo, :only_way) == needed {
      @waiters[waiter].seating = :folded(nearest, @trees.fold(leaf, nearest_leaf))
      @waiters[nearest].inner.push(waiter)
      @folded.get_or_insert(needed, []).push(waiter)
      return
    }

    (outer, outer_leaf) = @outer_waiter(outer_leaf) else return
  }
}

fn Shares.outer_waiter(self, leaf: NodeId) -> (WaiterId, NodeId)? {
  outer_leaf = try @trees.outer_rival(leaf)
  :waiter(outer) = @trees.member(outer_leaf) else return none
  (outer, outer_leaf)
}

// Makes sure that the waiter isn't folded away, if it's still waiting.
fn Shares.put_back(edit self, waiter: WaiterId) {
  var outer = List<WaiterId>(), last = waiter
  while @waiters.get(last)?.seating is some(:folded(into, _)) {
    outer.push(into)
    last = into
  }

  for each in reverse outer { _ = @unfold_inner(each) }
}

// Puts back the waiters that are folded into this one, and returns its own leaf.
fn Shares.unfold_inner(edit self, waiter: WaiterId) -> NodeId {
  :seated(leaf) = @waiters[waiter].seating else panic("the waiter has been put back")
  while @waiters[waiter].inner.pop() is some(inner) {
    :folded(_, was_chooser) = @waiters[inner].seating else panic("an inner waiter is folded")
    @waiters[inner].seating = :seated(@trees.unfold(leaf, :waiter(inner), was_chooser))
  }

  leaf
}

// Forgets a waiter that has woken or whose memo has ended, and returns the seat that it had.
fn Shares.unseat(edit self, waiter: WaiterId) -> Seat {
  seat = Seat { leaf: @unfold_inner(waiter), works_for: @waiters[waiter].works_for }
  _ = @waiters.swap_remove(waiter)
  seat
}
