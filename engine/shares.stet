// Divides turns equally between the two sides of every split, however much each side goes on to
// split. When all of one side has been removed, the other side gets its share.

// A binary tree, with a member at each leaf.
pub type Shares<Member: Plain> {
  nodes: List<Node<Member>> = [],
  vacant: List<Place> = [],  // Nodes that have been removed, and can be used again.
  root: Place? = none,
}

// A member keeps its place until it's removed.
pub type Place = Size

type Node<Member: Plain> { parent: Place?, kind: Kind<Member> }

// A fork's first side is the one that gets its next turn.
type Kind<Member: Plain> = leaf(Member) | fork(Place, Place)

pub fn Shares.new() -> Shares<Member> { Shares {} }

pub fn Shares.add_first(edit self, member: Member) -> Place {
  require @root is none

  place = @add_node(:leaf(member))
  @root = place
  place
}

// Gives half of the share at `place` to a new member, and returns that member's place.
pub fn Shares.split(edit self, place: Place, member: Member) -> Place {
  sibling = @add_node(:leaf(member))
  fork = @add_node(:fork(place, sibling))
  @substitute(place, fork)
  for side in [place, sibling] { @nodes[side].parent = fork }
  sibling
}

pub fn Shares.remove(edit self, place: Place) {
  if @nodes[place].parent is some(fork) {
    (first, second) = @sides(fork)
    @substitute(fork, if first == place { second } else { first })
    @vacant.push(fork)
  } else {
    @root = none
  }

  @vacant.push(place)
}

// Returns the member whose turn it is. A deep member's turn is rare, so on average this takes time
// that's logarithmic in the number of members.
pub fn Shares.next_turn(edit self) -> Member? {
  var place = try @root
  loop {
    edit node = @nodes[place]
    match node.kind {
      :leaf(member) => return member
      :fork(first, second) => {
        node.kind = :fork(second, first)
        place = first
      }
    }
  }
}

fn Shares.add_node(edit self, kind: Kind<Member>) -> Place {
  node = Node { parent: none, kind }
  if @vacant.pop() is some(place) {
    @nodes[place] = node
    return place
  }

  @nodes.push(node)
  @nodes.size - 1
}

// Hangs `incoming` where `outgoing` was.
fn Shares.substitute(edit self, outgoing: Place, incoming: Place) {
  parent = @nodes[outgoing].parent
  @nodes[incoming].parent = parent
  if parent is some(fork) {
    (first, second) = @sides(fork)
    @nodes[fork].kind = if first == outgoing {
      :fork(incoming, second)
    } else {
      :fork(first, incoming)
    }
  } else {
    @root = incoming
  }
}

fn Shares.sides(self, fork: Place) -> (Place, Place) {
  :fork(first, second) = @nodes[fork].kind else panic("a parent is a fork")
  (first, second)
}
