// Gives out the turns that don't go to the line.
//
// Most are divided by choice, where a remembered call's work is inside its first caller's share.
// But that may be tiny, and a later caller with a large share has to wait for the same work. So a
// few turns are divided among the remembered calls themselves, whoever made them.

import ./shares { Place, Shares }

pub type Portions<Member: Plain> {
  by_choice: Shares<Member> = Shares.new(),
  by_call: Shares<Member> = Shares.new(),
  // The choices of `by_call`, for call 1, calls 2 to 3, calls 4 to 7 and so on. With only one, a
  // branch that made endlessly many calls would shrink the share of an earlier call without limit.
  generations: List<Place> = [],
  call_count: Size = 0,
  turn_count: Size = 0,
}

// One turn in this many goes by call, if a call has work. That has to be few, since one more
// alternative that starts such work mustn't double the wait of the others.
const call_period = 8

// A member has no place by call while it works for the query.
pub type Seat { by_choice: Place, by_call: Place? = none }

pub fn Portions.new() -> Portions<Member> { Portions {} }

pub fn Portions.next_turn(edit self) -> Member? {
  @turn_count += 1
  if @turn_count % call_period == 0 and @by_call.next_turn() is some(member) { return member }
  @by_choice.next_turn()
}

// Returns the seat for a member that has left its work to begin a remembered call's.
pub fn Portions.begin_call(edit self, seat: Seat, member: Member) -> Seat {
  if seat.by_call is some(place) { @by_call.remove(place) }

  @call_count += 1
  if @call_count == 1 << @generations.size { @generations.push(@by_call.reserve_outermost()) }
  place = @by_call.rejoin(@generations[@generations.size - 1], member)
  @by_call.end_choice(place)
  Seat { ..seat, by_call: place }
}

// The rest do the same in both kinds of Shares.

pub fn Portions.add_first(edit self, member: Member) -> Seat {
  Seat { by_choice: @by_choice.add_first(member) }
}

pub fn Portions.split(edit self, chooser: Seat, member: Member) -> Seat {
  Seat {
    by_choice: @by_choice.split(chooser.by_choice, member),
    by_call: chooser.by_call.map(place => @by_call.split(place, member)),
  }
}

pub fn Portions.reserve(edit self, chooser: Seat) -> Seat {
  Seat {
    by_choice: @by_choice.reserve(chooser.by_choice),
    by_call: chooser.by_call.map(place => @by_call.reserve(place)),
  }
}

pub fn Portions.rejoin(edit self, choice: Seat, member: Member) -> Seat {
  Seat {
    by_choice: @by_choice.rejoin(choice.by_choice, member),
    by_call: choice.by_call.map(place => @by_call.rejoin(place, member)),
  }
}

pub fn Portions.end_choice(edit self, chooser: Seat) {
  @by_choice.end_choice(chooser.by_choice)
  if chooser.by_call is some(place) { @by_call.end_choice(place) }
}

pub fn Portions.hasten(edit self, chooser: Seat) {
  @by_choice.hasten(chooser.by_choice)
  if chooser.by_call is some(place) { @by_call.hasten(place) }
}

pub fn Portions.remove(edit self, seat: Seat) {
  @by_choice.remove(seat.by_choice)
  if seat.by_call is some(place) { @by_call.remove(place) }
}
