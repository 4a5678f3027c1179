// Gives out the turns that don't go to the line.
//
// They're divided by choice. The query has one tree of shares, and so does each remembered call's
// work. A caller that's waiting keeps its share, and passes its turns on to its call's tree. So a
// call's work gets the turns of all who need it, whoever made the call first.

import ./needs { CallId, Needs }
import ./shares { Place, Shares, TreeId }

pub type Portions<Member: Plain + Key> {
  shares: Shares<Holder<Member>> = Shares.new(),
  needs: Needs<Member> = Needs.new(),
  turn_count: Size = 0,
}

type Holder<Member: Plain + Key> = open(Member) | waiting(CallId)

pub type Seat { place: Place, works_for: CallId? = none }

const query_tree = 0

fn tree_of(call: CallId) -> TreeId { call + 1 }

// Calls that each wait for several others can go round in circles, or go on very deep without
// dividing a share. So after each run of this many hops, a turn skips to a call that has open work.
const hops_in_run = 16
const most_hops = 3 * hops_in_run

pub fn Portions.new() -> Portions<Member> { Portions {} }

// A caller whose call has ended is removed when its turn comes, and the rest of its choice gets
// that turn.
pub fn Portions.next_turn(edit self) -> Member? {
  @turn_count += 1
  var from = try @shares.root(query_tree), hops = 1
  loop {
    place = @shares.next_turn(from)
    call = match @shares.member(place) {
      :open(member) => return member
      :waiting(awaited) => awaited
    }

    if hops == most_hops {
      if @needs.any_member(call, @turn_count) is some(member) { return member }
    } else if @needs.follow(call, if hops % hops_in_run == 0 { :any_way } else { :only_way })
        is some(next) {
      from = @shares.root(tree_of(next)) else panic("a call that hasn't ended has a member")
      hops += 1
      continue
    }

    from = @shares.remove(place) else {
      from = try @shares.root(query_tree)
      hops = 1
      continue
    }
  }
}

pub fn Portions.add_first(edit self, member: Member) -> Seat {
  Seat { place: @shares.add_tree(query_tree, :open(member)) }
}

// Returns the seat for a member that has left its work to begin a remembered call's.
pub fn Portions.begin_call(edit self, seat: Seat, call: CallId, member: Member) -> Seat {
  @remove(seat, member)
  @needs.begin(call)
  @opened(Seat { place: @shares.add_tree(tree_of(call), :open(member)), works_for: call }, member)
}

pub fn Portions.split(edit self, chooser: Seat, member: Member) -> Seat {
  @opened(Seat { ..chooser, place: @shares.split(chooser.place, :open(member)) }, member)
}

// Returns the seat for a caller that waits for the call, and will then carry on with the choice
// that `chooser` is making.
pub fn Portions.add_caller(edit self, chooser: Seat, call: CallId) -> Seat {
  if chooser.works_for is some(own) { @needs.note_wait(own, call) }
  Seat { ..chooser, place: @shares.hand_over(chooser.place, :waiting(call)) }
}

// Puts a member in a caller's seat. The call can't have ended, since it has just had an answer.
pub fn Portions.wake(edit self, caller: Seat, member: Member) -> Seat {
  :waiting(call) = @shares.member(caller.place) else panic("a caller is only woken once")
  @needs.note_wake(call)
  @shares.set_member(caller.place, :open(member))
  @opened(caller, member)
}

pub fn Portions.end_choice(edit self, chooser: Seat) { @shares.end_choice(chooser.place) }

pub fn Portions.hasten(edit self, chooser: Seat) { @shares.hasten(chooser.place) }

pub fn Portions.remove(edit self, seat: Seat, member: Member) {
  _ = @shares.remove(seat.place)
  if seat.works_for is some(call) { @needs.note_closed(call, member) }
}

fn Portions.opened(edit self, seat: Seat, member: Member) -> Seat {
  if seat.works_for is some(call) { @needs.note_open(call, member) }
  seat
}
