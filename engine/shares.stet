// Divides the turns of each choice equally among its alternatives, however much each goes on to
// split. When all of an alternative has been removed, the others get its share.

// A tree, with a member at each leaf and a fork for each choice that has two or more sides left, or
// that a member may come back to.
pub type Shares<Member: Plain> {
  nodes: List<Node<Member>> = [],
  vacant: List<Place> = [],  // Nodes that have been removed, and can be used again.
  root: Place? = none,
}

// A member keeps its place until it's removed.
pub type Place = Size

// The sides of a fork are linked in a ring, in the order of their turns.
type Node<Member: Plain> {
  kind: Kind<Member>,
  parent: Place? = none,
  before: Place,
  after: Place,
  is_chooser: Bool = false,  // It's still adding alternatives to its parent.
  is_kept: Bool = false,     // It's a fork that stays, however few sides it has.
}

// A fork holds the side that gets its next turn. One with no sides is idle. That still knows its
// parent, but isn't in the ring.
type Kind<Member: Plain> = leaf(Member) | fork(Place) | idle

pub fn Shares.new() -> Shares<Member> { Shares {} }

pub fn Shares.add_first(edit self, member: Member) -> Place {
  require @root is none

  place = @add_node(:leaf(member))
  @root = place
  place
}

// Adds an alternative to the choice that `chooser` is making, and returns its place. The chooser
// and all that it adds before `end_choice` divide what was its share.
pub fn Shares.split(edit self, chooser: Place, member: Member) -> Place {
  added = @add_node(:leaf(member))
  if @nodes[chooser].is_chooser {
    @link_before(@next_side(@parent(chooser)), added)
  } else {
    @begin_choice(chooser, added)
    @link_before(chooser, added)
  }

  added
}

// Keeps the choice that `chooser` is making, or begins one, and returns it for `rejoin`. While none
// of its sides has a member, it takes no share.
pub fn Shares.reserve(edit self, chooser: Place) -> Place {
  if not @nodes[chooser].is_chooser { @begin_choice(chooser, chooser) }

  fork = @parent(chooser)
  @nodes[fork].is_kept = true
  fork
}

// Returns a new choice for `rejoin`, as one side of the outermost. It's used in place of
// `add_first`.
pub fn Shares.reserve_outermost(edit self) -> Place {
  if @root is none { @root = @add_idle_fork(none) }
  @add_idle_fork(@root)
}

// Adds a member that carries on with a choice that was reserved, and returns its place.
pub fn Shares.rejoin(edit self, choice: Place, member: Member) -> Place {
  added = @add_node(:leaf(member))
  @nodes[added].parent = choice
  @nodes[added].is_chooser = true

  var side = added
  while @nodes[side].parent is some(fork) {
    if @nodes[fork].kind is :fork(next) {
      @link_before(next, side)
      break
    }

    @link_alone(fork, side)
    @nodes[fork].kind = :fork(side)
    side = fork
  }

  _ = @past_lone_forks(side)
  added
}

// The chooser is now its own last alternative, so its next split begins a choice inside that.
pub fn Shares.end_choice(edit self, chooser: Place) { @nodes[chooser].is_chooser = false }

// Moves a chooser up, so that only one of its alternatives has a turn before it does.
pub fn Shares.hasten(edit self, chooser: Place) {
  if not @nodes[chooser].is_chooser { return }

  next = @next_side(@parent(chooser))
  if next != chooser {
    @unlink(chooser)
    @link_before(@nodes[next].after, chooser)
  }
}

pub fn Shares.remove(edit self, place: Place) {
  var leaving = place
  while @nodes[leaving].parent is some(fork) and @nodes[leaving].after == leaving {
    @nodes[fork].kind = :idle
    leaving = fork
  }

  if @nodes[leaving].parent is some(fork) {
    @unlink(leaving)
    if leaving != place { @nodes[fork].is_kept = true }  // The idle fork's way back leads here.

    side = @next_side(fork)
    if @nodes[side].after == side and not @nodes[fork].is_kept {
      @nodes[side].is_chooser = false
      @substitute(fork, side)
      @vacant.push(fork)
    }
  } else if leaving == place {
    @root = none
  }

  @vacant.push(place)
}

// Returns the member whose turn it is. A deep member's turn is rare, so on average this takes time
// that's logarithmic in the number of members.
pub fn Shares.next_turn(edit self) -> Member? {
  var place = try @root
  loop {
    match @nodes[place].kind {
      :leaf(member) => return member
      :idle => return none
      :fork(side) => {
        after = @nodes[side].after
        @nodes[place].kind = :fork(after)
        place = if after == side { @past_lone_forks(place) } else { side }
      }
    }
  }
}

// Kept forks with one side each can make a chain of any length, which every turn would have to walk
// down. So below this many, each is made an idle child of the last one that stays. No member's
// share changes, but those that rejoin down there divide it equally, and not level by level.
const most_lone_forks = 8

// Returns the first node, from `top` down, that isn't a fork with one side.
fn Shares.past_lone_forks(edit self, top: Place) -> Place {
  var place = top, passed = 0
  while @nodes[place].kind is :fork(side) and @nodes[side].after == side {
    // A chooser has to stay in its own choice.
    if passed >= most_lone_forks and @nodes[side].kind is :fork(_) {
      @substitute(place, side)
      @nodes[place].kind = :idle
    }

    passed += 1
    place = side
  }

  place
}

fn Shares.add_node(edit self, kind: Kind<Member>) -> Place {
  place = @vacant.pop() else @nodes.size
  node = Node { kind, before: place, after: place }
  if place < @nodes.size { @nodes[place] = node } else { @nodes.push(node) }
  place
}

fn Shares.add_idle_fork(edit self, parent: Place?) -> Place {
  fork = @add_node(:idle)
  @nodes[fork].parent = parent
  @nodes[fork].is_kept = true
  fork
}

// Puts the chooser under a new fork, whose first turn will go to `first`.
fn Shares.begin_choice(edit self, chooser: Place, first: Place) {
  fork = @add_node(:fork(first))
  @substitute(chooser, fork)
  @link_alone(fork, chooser)
  @nodes[chooser].is_chooser = true
}

// Hangs `incoming` where `outgoing` was.
fn Shares.substitute(edit self, outgoing: Place, incoming: Place) {
  if @nodes[outgoing].parent is none {
    @nodes[incoming].parent = none
    @root = incoming
  } else {
    @link_before(@nodes[outgoing].after, incoming)
    @unlink(outgoing)
  }
}

fn Shares.link_alone(edit self, fork: Place, side: Place) {
  @nodes[side] = Node { ..@nodes[side], parent: fork, before: side, after: side }
}

// Puts `place` in the ring that `side` is in.
fn Shares.link_before(edit self, side: Place, place: Place) {
  before = @nodes[side].before
  @nodes[place] = Node { ..@nodes[place], parent: @nodes[side].parent, before, after: side }
  @nodes[before].after = place
  @nodes[side].before = place
}

// Takes a side out of its ring. If its turn was next, the one after it gets that.
fn Shares.unlink(edit self, side: Place) {
  (fork, before, after) = (@parent(side), @nodes[side].before, @nodes[side].after)
  @nodes[before].after = after
  @nodes[after].before = before
  if @next_side(fork) == side { @nodes[fork].kind = :fork(after) }
}

fn Shares.parent(self, side: Place) -> Place { @nodes[side].parent else panic("a side has a fork") }

fn Shares.next_side(self, fork: Place) -> Place {
  :fork(side) = @nodes[fork].kind else panic("a parent is a fork")
  side
}
