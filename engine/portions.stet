// Gives out the turns that don't go to the line.
//
// They're divided by choice. The query has one tree of shares, and so does each remembered call's
// work. A caller that's waiting keeps its share, and passes its turns on to its call's tree. So a
// call's work gets the turns of all who need it, whoever made the call first.

import ./choice_trees { ChoiceTrees, NodeId, TreeId }
import ./needs { CallId, Needs, Way }

pub type Portions<Member: Plain + Key> {
  trees: ChoiceTrees<Holder<Member>> = ChoiceTrees.new(),
  needs: Needs<Member> = Needs.new(),
  callers: Map<CallerId, Caller> = Map(),
  caller_count: Size = 0,
  folded: Map<CallId, List<CallerId>> = Map(),  // By the call whose work they all need next.
  turn_count: Size = 0,
}

type Holder<Member: Plain + Key> = open(Member) | waiting(CallerId)

// Names one wait, and is never used for another.
pub type CallerId = Size

// A loop that makes an endless call each time round leaves a caller each time, inside the last
// one's choice. If each took half of what was left, the loop would starve. But a caller needs no
// share while an outer one passes its own, larger share to the same work. So it's folded away into
// the caller just outside it, and is put back before anything can wake it.
type Caller {
  call: CallId,
  works_for: CallId?,
  seating: Seating,
  inner: List<CallerId> = [],  // Those that are folded into this one, from the outermost.
}

// One that's folded away knows what into, and whether it was a chooser.
type Seating = seated(NodeId) | folded(CallerId, Bool)

// How far out a caller looks for one that needs the same work.
const most_outer_callers = 8

pub type Seat { leaf: NodeId, works_for: CallId? = none }

const query_tree = 0

fn tree_of(call: CallId) -> TreeId { call + 1 }

// Calls that each wait for several others can go round in circles, or go on very deep without
// dividing a share. So after each run of this many hops, a turn skips to a call that has open work.
const hops_in_run = 16
const most_hops = 3 * hops_in_run

pub fn Portions.new() -> Portions<Member> { Portions {} }

// A caller whose call has ended is removed when its turn comes, and the rest of its choice gets
// that turn.
pub fn Portions.next_turn(edit self) -> Member? {
  @turn_count += 1
  var from = try @trees.root(query_tree), hops = 1
  loop {
    leaf = @trees.next_turn(from)
    caller = match @trees.member(leaf) {
      :open(member) => return member
      :waiting(waiting) => waiting
    }

    call = @callers[caller].call
    way = if hops % hops_in_run == 0 { Way.any_way } else { Way.only_way }
    if hops == most_hops {
      if @needs.any_member(call, @turn_count) is some(member) { return member }
    } else if @needs.follow(call, way) is some(next) {
      if way is :only_way { @fold_if_covered(caller, leaf, next) }
      from = @trees.root(tree_of(next)) else panic("a call that hasn't ended has a member")
      hops += 1
      continue
    }

    _ = @unseat(caller)
    from = @trees.remove(leaf) else {
      from = try @trees.root(query_tree)
      hops = 1
      continue
    }
  }
}

pub fn Portions.add_first(edit self, member: Member) -> Seat {
  Seat { leaf: @trees.add_tree(query_tree, :open(member)) }
}

// Returns the seat for a member that has left its work to begin a remembered call's.
pub fn Portions.begin_call(edit self, seat: Seat, call: CallId, member: Member) -> Seat {
  @remove(seat, member)
  @needs.begin(call)
  @opened(Seat { leaf: @trees.add_tree(tree_of(call), :open(member)), works_for: call }, member)
}

pub fn Portions.split(edit self, chooser: Seat, member: Member) -> Seat {
  @opened(Seat { ..chooser, leaf: @trees.split(chooser.leaf, :open(member)) }, member)
}

// Adds a caller that waits for the call, and will then carry on with the choice that `chooser` is
// making.
pub fn Portions.add_caller(edit self, chooser: Seat, call: CallId) -> CallerId {
  if chooser.works_for is some(own) { @needs.note_wait(own, call) }

  caller = @caller_count
  @caller_count += 1
  leaf = @trees.hand_over(chooser.leaf, :waiting(caller))
  @callers[caller] = Caller { call, works_for: chooser.works_for, seating: :seated(leaf) }
  caller
}

// Puts a member in a caller's seat. The call can't have ended, since it has just had an answer.
pub fn Portions.wake(edit self, caller: CallerId, member: Member) -> Seat {
  call = @callers[caller].call
  @needs.note_wake(call)
  for each in @folded.swap_remove(call) else [] { @put_back(each) }

  seat = @unseat(caller)
  @trees.set_member(seat.leaf, :open(member))
  @opened(seat, member)
}

pub fn Portions.end_choice(edit self, chooser: Seat) { @trees.end_choice(chooser.leaf) }

pub fn Portions.hasten(edit self, chooser: Seat) { @trees.hasten(chooser.leaf) }

pub fn Portions.remove(edit self, seat: Seat, member: Member) {
  _ = @trees.remove(seat.leaf)
  if seat.works_for is some(call) { @needs.note_closed(call, member) }
}

fn Portions.opened(edit self, seat: Seat, member: Member) -> Seat {
  if seat.works_for is some(call) { @needs.note_open(call, member) }
  seat
}

// Folds the caller away, if an outer one's turns go to the same call as its own.
fn Portions.fold_if_covered(edit self, caller: CallerId, leaf: NodeId, needed: CallId) {
  (nearest, nearest_leaf) = @outer_caller(leaf) else return
  var outer = nearest, outer_leaf = nearest_leaf
  for _ in 0..most_outer_callers {
    if @needs.follow(@callers[outer].call, :only_way) == needed {
      @callers[caller].seating = :folded(nearest, @trees.fold(leaf, nearest_leaf))
      @callers[nearest].inner.push(caller)
      @folded.get_or_insert(needed, []).push(caller)
      return
    }

    (outer, outer_leaf) = @outer_caller(outer_leaf) else return
  }
}

fn Portions.outer_caller(self, leaf: NodeId) -> (CallerId, NodeId)? {
  outer_leaf = try @trees.outer_rival(leaf)
  :waiting(outer) = @trees.member(outer_leaf) else return none
  (outer, outer_leaf)
}

// Makes sure that the caller isn't folded away, if it's still waiting.
fn Portions.put_back(edit self, caller: CallerId) {
  var outer = List<CallerId>(), last = caller
  while @callers.get(last)?.seating is some(:folded(into, _)) {
    outer.push(into)
    last = into
  }

  for each in reverse outer { _ = @unfold_inner(each) }
}

// Puts back the callers that are folded into this one, and returns its own leaf.
fn Portions.unfold_inner(edit self, caller: CallerId) -> NodeId {
  :seated(leaf) = @callers[caller].seating else panic("the caller has been put back")
  while @callers[caller].inner.pop() is some(inner) {
    :folded(_, was_chooser) = @callers[inner].seating else panic("an inner caller is folded")
    @callers[inner].seating = :seated(@trees.unfold(leaf, :waiting(inner), was_chooser))
  }

  leaf
}

// Forgets a caller that has stopped waiting, and returns the seat that it had.
fn Portions.unseat(edit self, caller: CallerId) -> Seat {
  seat = Seat { leaf: @unfold_inner(caller), works_for: @callers[caller].works_for }
  _ = @callers.swap_remove(caller)
  seat
}
