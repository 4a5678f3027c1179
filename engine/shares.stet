// Divides turns equally between the two sides of every split, however much each side goes on to
// split. When all of one side has been removed, the other side gets its share.

import idmap { Id, IdMap }

// A binary tree, with a member at each leaf.
pub type Shares<Member: Plain> { nodes: IdMap<Node<Member>>, root: Place<Member>? }

// A member keeps its place until it's removed.
pub type Place<Member: Plain> = Id<Node<Member>>

pub type Node<Member: Plain> { parent: Place<Member>?, kind: Kind<Member> }

// A fork's first side is the one that gets its next turn.
type Kind<Member: Plain> = leaf(Member) | fork(Place<Member>, Place<Member>)

pub fn Shares.new() -> Shares<Member> { Shares { nodes: IdMap.new(), root: none } }

pub fn Shares.add_first(edit self, member: Member) -> Place<Member> {
  require @root is none

  place = @nodes.add(Node { parent: none, kind: :leaf(member) })
  @root = place
  place
}

// Gives half of the share at `place` to a new member, and returns that member's place.
pub fn Shares.split(edit self, place: Place<Member>, member: Member) -> Place<Member> {
  sibling = @nodes.add(Node { parent: none, kind: :leaf(member) })
  fork = @nodes.add(Node { parent: none, kind: :fork(place, sibling) })
  @substitute(place, fork)
  for side in [place, sibling] { @nodes.at(side).parent = fork }
  sibling
}

pub fn Shares.remove(edit self, place: Place<Member>) {
  if @nodes.at(place).parent is some(fork) {
    (first, second) = @sides(fork)
    @substitute(fork, if first == place { second } else { first })
    _ = @nodes.remove(fork)
  } else {
    @root = none
  }

  _ = @nodes.remove(place)
}

// Returns the member whose turn it is. A deep member's turn is rare, so on average this takes time
// that's logarithmic in the number of members.
pub fn Shares.next_turn(edit self) -> Member? {
  var place = try @root
  loop {
    edit node = @nodes.at(place)
    match node.kind {
      :leaf(member) => return member
      :fork(first, second) => {
        node.kind = :fork(second, first)
        place = first
      }
    }
  }
}

// Hangs `incoming` where `outgoing` was.
fn Shares.substitute(edit self, outgoing: Place<Member>, incoming: Place<Member>) {
  parent = @nodes.at(outgoing).parent
  @nodes.at(incoming).parent = parent
  if parent is some(fork) {
    (first, second) = @sides(fork)
    @nodes.at(fork).kind = if first == outgoing {
      :fork(incoming, second)
    } else {
      :fork(first, incoming)
    }
  } else {
    @root = incoming
  }
}

fn Shares.sides(self, fork: Place<Member>) -> (Place<Member>, Place<Member>) {
  :fork(first, second) = @nodes.at(fork).kind else panic("a parent is a fork")
  (first, second)
}
