// Divides the turns of each choice equally among its alternatives, however much each goes on to
// split. When all of an alternative has been removed, the others get its share.

// Trees, with a member at each leaf and a fork for each choice that has two or more sides left.
pub type Shares<Member: Plain> {
  nodes: List<Node<Member>> = [],
  vacant: List<Place> = [],  // Nodes that have been removed, and can be used again.
  roots: List<Place?> = [],
}

// A member keeps its place until it's removed.
pub type Place = Size

// Trees are numbered as they're added.
pub type TreeId = Size

// The sides of a fork are linked in a ring, in the order of their turns.
type Node<Member: Plain> {
  kind: Kind<Member>,
  parent: Parent,
  before: Place,
  after: Place,
  is_chooser: Bool = false,  // It's still adding alternatives to its parent.
  has_folded: Bool = false,  // Choices have been folded away from between it and its one rival.
}

// A fork holds the side that gets its next turn.
type Kind<Member: Plain> = leaf(Member) | fork(Place)

type Parent = fork(Place) | tree(TreeId) | unlinked

pub fn Shares.new() -> Shares<Member> { Shares {} }

pub fn Shares.add_tree(edit self, tree: TreeId, member: Member) -> Place {
  require tree == @roots.size

  place = @add_node(:leaf(member))
  @nodes[place].parent = :tree(tree)
  @roots.push(place)
  place
}

// Returns none if the tree has no members left.
pub fn Shares.root(self, tree: TreeId) -> Place? { @roots[tree] }

pub fn Shares.member(self, place: Place) -> Member {
  :leaf(member) = @nodes[place].kind else panic("a member's place is a leaf")
  member
}

pub fn Shares.set_member(edit self, place: Place, member: Member) {
  @nodes[place].kind = :leaf(member)
}

// Adds an alternative to the choice that `chooser` is making, and returns its place. The chooser
// and all that it adds before `end_choice` divide what was its share.
pub fn Shares.split(edit self, chooser: Place, member: Member) -> Place {
  added = @add_node(:leaf(member))
  if @nodes[chooser].is_chooser {
    @link_before(@next_side(@parent(chooser)), added)
  } else {
    @begin_choice(chooser, added)
    @link_before(chooser, added)
  }

  added
}

// The same, but the new member carries on with the choice, and the chooser is an alternative.
pub fn Shares.hand_over(edit self, chooser: Place, member: Member) -> Place {
  added = @split(chooser, member)
  @end_choice(chooser)
  @nodes[added].is_chooser = true
  added
}

// The chooser is now its own last alternative, so its next split begins a choice inside that.
pub fn Shares.end_choice(edit self, chooser: Place) { @nodes[chooser].is_chooser = false }

// Moves a chooser up, so that only one of its alternatives has a turn before it does.
pub fn Shares.hasten(edit self, chooser: Place) {
  if not @nodes[chooser].is_chooser { return }

  next = @next_side(@parent(chooser))
  if next != chooser {
    @unlink(chooser)
    @link_before(@nodes[next].after, chooser)
  }
}

// Returns what's left of the member's choice, or none if it was its tree's last.
pub fn Shares.remove(edit self, place: Place) -> Place? {
  @vacant.push(place)
  if @nodes[place].parent is :tree(tree) {
    @roots[tree] = none
    return none
  }

  fork = @parent(place)
  @unlink(place)
  side = @next_side(fork)
  if @nodes[side].after != side { return fork }

  @nodes[side].is_chooser = false
  @nodes[side].has_folded = false
  @substitute(fork, side)
  @vacant.push(fork)
  side
}

// If a member's choice has two sides for good, and is itself the only rival of another member,
// returns that one's place.
pub fn Shares.outer_rival(self, place: Place) -> Place? {
  if @nodes[try @only_rival(place)].is_chooser { return none }

  outer = try @only_rival(@parent(place))
  if @nodes[outer].kind is :leaf(_) { outer } else { none }
}

// Removes a member that has an outer rival. Returns whether it was a chooser, for `unfold`.
pub fn Shares.fold(edit self, place: Place, outer: Place) -> Bool {
  was_chooser = @nodes[place].is_chooser
  @nodes[outer].has_folded = true
  _ = @remove(place)
  was_chooser
}

// Puts back the last member that was folded into `outer`, which mustn't have split since.
pub fn Shares.unfold(edit self, outer: Place, member: Member, was_chooser: Bool) -> Place {
  has_rival = @nodes[outer].has_folded
  side = if has_rival { @nodes[outer].after } else { outer }
  added = @add_node(:leaf(member))
  @begin_choice(side, added)
  @link_before(side, added)
  @end_choice(side)
  @nodes[outer].has_folded = true
  @nodes[added].is_chooser = has_rival and was_chooser
  @nodes[added].has_folded = has_rival
  added
}

fn Shares.only_rival(self, side: Place) -> Place? {
  node = @nodes[side]
  if node.after != side and node.after == node.before { node.after } else { none }
}

// Returns the place of the member whose turn it is, of those under `top`. A deep member's turn is
// rare, so on average this takes time that's logarithmic in the number of members.
pub fn Shares.next_turn(edit self, top: Place) -> Place {
  var place = top
  while @nodes[place].kind is :fork(side) {
    @nodes[place].kind = :fork(@nodes[side].after)
    place = side
  }

  place
}

fn Shares.add_node(edit self, kind: Kind<Member>) -> Place {
  place = @vacant.pop() else @nodes.size
  node = Node { kind, parent: :unlinked, before: place, after: place }
  if place < @nodes.size { @nodes[place] = node } else { @nodes.push(node) }
  place
}

// Puts the chooser under a new fork, whose first turn will go to `first`.
fn Shares.begin_choice(edit self, chooser: Place, first: Place) {
  fork = @add_node(:fork(first))
  @substitute(chooser, fork)
  @nodes[chooser] = Node {
    ..@nodes[chooser],
    parent: :fork(fork),
    before: chooser,
    after: chooser,
    is_chooser: true,
  }
}

// Hangs `incoming` where `outgoing` was.
fn Shares.substitute(edit self, outgoing: Place, incoming: Place) {
  if @nodes[outgoing].parent is :tree(tree) {
    @nodes[incoming].parent = :tree(tree)
    @roots[tree] = incoming
  } else {
    @link_before(@nodes[outgoing].after, incoming)
    @unlink(outgoing)
  }
}

// Puts `place` in the ring that `side` is in.
fn Shares.link_before(edit self, side: Place, place: Place) {
  before = @nodes[side].before
  @nodes[place] = Node { ..@nodes[place], parent: @nodes[side].parent, before, after: side }
  @nodes[before].after = place
  @nodes[side].before = place
}

// Takes a side out of its ring. If its turn was next, the one after it gets that.
fn Shares.unlink(edit self, side: Place) {
  (fork, before, after) = (@parent(side), @nodes[side].before, @nodes[side].after)
  @nodes[before].after = after
  @nodes[after].before = before
  if @next_side(fork) == side { @nodes[fork].kind = :fork(after) }
}

fn Shares.parent(self, side: Place) -> Place {
  :fork(fork) = @nodes[side].parent else panic("a side has a fork")
  fork
}

fn Shares.next_side(self, fork: Place) -> Place {
  :fork(side) = @nodes[fork].kind else panic("a parent is a fork")
  side
}
