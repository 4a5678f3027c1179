// Divides the turns of each choice equally among its alternatives, however much each goes on to
// split. When all of an alternative has been removed, the others get its share.

// Trees, with a member at each leaf and a fork for each choice that has two or more sides left.
pub type ChoiceTrees<Member: Plain> {
  nodes: List<Node<Member>> = [],
  vacant: List<NodeId> = [],  // Nodes that have been removed, and can be used again.
  roots: List<NodeId?> = [],
}

// A member keeps its leaf until it's removed.
pub type NodeId = Size

// Trees are numbered as they're added.
pub type TreeId = Size

// The sides of a fork are linked in a ring, in the order of their turns.
type Node<Member: Plain> {
  kind: Kind<Member>,
  parent: Parent,
  before: NodeId,
  after: NodeId,
  is_chooser: Bool = false,  // It's still adding alternatives to its parent.
  has_folded: Bool = false,  // Choices have been folded away from between it and its one rival.
}

// A fork holds the side that gets its next turn.
type Kind<Member: Plain> = leaf(Member) | fork(NodeId)

type Parent = fork(NodeId) | tree(TreeId) | unlinked

pub fn ChoiceTrees.new() -> ChoiceTrees<Member> { ChoiceTrees {} }

pub fn ChoiceTrees.add_tree(edit self, tree: TreeId, member: Member) -> NodeId {
  require tree == @roots.size

  leaf = @add_node(:leaf(member))
  @nodes[leaf].parent = :tree(tree)
  @roots.push(leaf)
  leaf
}

// Returns none if the tree has no members left.
pub fn ChoiceTrees.root(self, tree: TreeId) -> NodeId? { @roots[tree] }

pub fn ChoiceTrees.member(self, leaf: NodeId) -> Member {
  :leaf(member) = @nodes[leaf].kind else panic("a member's node is a leaf")
  member
}

pub fn ChoiceTrees.set_member(edit self, leaf: NodeId, member: Member) {
  @nodes[leaf].kind = :leaf(member)
}

// Adds an alternative to the choice that `chooser` is making, and returns its leaf. The chooser
// and all that it adds before `end_choice` divide what was its share.
pub fn ChoiceTrees.split(edit self, chooser: NodeId, member: Member) -> NodeId {
  added = @add_node(:leaf(member))
  if @nodes[chooser].is_chooser {
    @link_before(@next_side(@parent(chooser)), added)
  } else {
    @begin_choice(chooser, added)
    @link_before(chooser, added)
  }

  added
}

// The same, but the new member carries on with the choice, and the chooser is an alternative.
pub fn ChoiceTrees.hand_over(edit self, chooser: NodeId, member: Member) -> NodeId {
  added = @split(chooser, member)
  @end_choice(chooser)
  @nodes[added].is_chooser = true
  added
}

// The chooser is now its own last alternative, so its next split begins a choice inside that.
pub fn ChoiceTrees.end_choice(edit self, chooser: NodeId) { @nodes[chooser].is_chooser = false }

// Moves a chooser up, so that only one of its alternatives has a turn before it does.
pub fn ChoiceTrees.hasten(edit self, chooser: NodeId) {
  if not @nodes[chooser].is_chooser { return }

  next = @next_side(@parent(chooser))
  if next != chooser {
    @unlink(chooser)
    @link_before(@nodes[next].after, chooser)
  }
}

// Returns what's left of the member's choice, or none if it was its tree's last.
pub fn ChoiceTrees.remove(edit self, leaf: NodeId) -> NodeId? {
  @vacant.push(leaf)
  if @nodes[leaf].parent is :tree(tree) {
    @roots[tree] = none
    return none
  }

  fork = @parent(leaf)
  @unlink(leaf)
  side = @next_side(fork)
  if @nodes[side].after != side { return fork }

  @nodes[side].is_chooser = false
  @nodes[side].has_folded = false
  @substitute(fork, side)
  @vacant.push(fork)
  side
}

// If a member's choice has two sides for good, and is itself the only rival of another member,
// returns that one's leaf.
pub fn ChoiceTrees.outer_rival(self, leaf: NodeId) -> NodeId? {
  if @nodes[try @only_rival(leaf)].is_chooser { return none }

  outer = try @only_rival(@parent(leaf))
  if @nodes[outer].kind is :leaf(_) { outer } else { none }
}

// Removes a member that has an outer rival. Returns whether it was a chooser, for `unfold`.
pub fn ChoiceTrees.fold(edit self, leaf: NodeId, outer: NodeId) -> Bool {
  was_chooser = @nodes[leaf].is_chooser
  @nodes[outer].has_folded = true
  _ = @remove(leaf)
  was_chooser
}

// Puts back the last member that was folded into `outer`, which mustn't have split since.
pub fn ChoiceTrees.unfold(edit self, outer: NodeId, member: Member, was_chooser: Bool) -> NodeId {
  has_rival = @nodes[outer].has_folded
  side = if has_rival { @nodes[outer].after } else { outer }
  added = @add_node(:leaf(member))
  @begin_choice(side, added)
  @link_before(side, added)
  @end_choice(side)
  @nodes[outer].has_folded = true
  @nodes[added].is_chooser = has_rival and was_chooser
  @nodes[added].has_folded = has_rival
  added
}

fn ChoiceTrees.only_rival(self, side: NodeId) -> NodeId? {
  node = @nodes[side]
  if node.after != side and node.after == node.before { node.after } else { none }
}

// Returns the leaf of the member whose turn it is, of those under `top`. A deep member's turn is
// rare, so on average this takes time that's logarithmic in the number of members.
pub fn ChoiceTrees.next_turn(edit self, top: NodeId) -> NodeId {
  var node = top
  while @nodes[node].kind is :fork(side) {
    @nodes[node].kind = :fork(@nodes[side].after)
    node = side
  }

  node
}

fn ChoiceTrees.add_node(edit self, kind: Kind<Member>) -> NodeId {
  id = @vacant.pop() else @nodes.size
  node = Node { kind, parent: :unlinked, before: id, after: id }
  if id < @nodes.size { @nodes[id] = node } else { @nodes.push(node) }
  id
}

// Puts the chooser under a new fork, whose first turn will go to `first`.
fn ChoiceTrees.begin_choice(edit self, chooser: NodeId, first: NodeId) {
  fork = @add_node(:fork(first))
  @substitute(chooser, fork)
  @nodes[chooser] = Node {
    ..@nodes[chooser],
    parent: :fork(fork),
    before: chooser,
    after: chooser,
    is_chooser: true,
  }
}

// Hangs `incoming` where `outgoing` was.
fn ChoiceTrees.substitute(edit self, outgoing: NodeId, incoming: NodeId) {
  if @nodes[outgoing].parent is :tree(tree) {
    @nodes[incoming].parent = :tree(tree)
    @roots[tree] = incoming
  } else {
    @link_before(@nodes[outgoing].after, incoming)
    @unlink(outgoing)
  }
}

// Puts `node` in the ring that `side` is in.
fn ChoiceTrees.link_before(edit self, side: NodeId, node: NodeId) {
  before = @nodes[side].before
  @nodes[node] = Node { ..@nodes[node], parent: @nodes[side].parent, before, after: side }
  @nodes[before].after = node
  @nodes[side].before = node
}

// Takes a side out of its ring. If its turn was next, the one after it gets that.
fn ChoiceTrees.unlink(edit self, side: NodeId) {
  (fork, before, after) = (@parent(side), @nodes[side].before, @nodes[side].after)
  @nodes[before].after = after
  @nodes[after].before = before
  if @next_side(fork) == side { @nodes[fork].kind = :fork(after) }
}

fn ChoiceTrees.parent(self, side: NodeId) -> NodeId {
  :fork(fork) = @nodes[side].parent else panic("a side has a fork")
  fork
}

fn ChoiceTrees.next_side(self, fork: NodeId) -> NodeId {
  :fork(side) = @nodes[fork].kind else panic("a parent is a fork")
  side
}
