// A map from numbers to values that's copied in constant time. Copies share whatever neither has
// changed, so a branch of the search can split without duplicating its bindings.

const width = 8

// Every key is below `capacity`, which is a power of `width`.
pub type Trie<T: Owned + Copy> { root: Node<T> = :empty, capacity: Capacity = 1 }
  claim is_power(@capacity) and @root.fits(@capacity)

type Capacity = Int where it >= 1

// Each child covers an equal part of its parent's keys, and a leaf covers one key.
type Node<T: Owned + Copy> = empty | leaf(T) | inner(Frozen<List<Node<T>>>)

// What `get` returns, for use in claims.
pub spec fn Trie.at(self, key: Int) -> T? {
  opaque
  if 0 <= key < @capacity { @root.at(@capacity, key) } else { none }
}

pub fn Trie.new() -> Trie<T> {
  claim every key: Int { result.at(key) is none }

  Trie {}
}

pub fn Trie.get(self, key: Size) -> read T? {
  claim identical(result, @at(key))

  if key >= @capacity { return none }

  var node: read Node<T> = @root, span = @capacity
  while node is :inner(children) {
    invariant is_power(span) and node.fits(span) and identical(node.at(span, key), @at(key))

    span /= width
    node = children[key / span % width]
  }

  if node is :leaf(value) { value } else { none }
}

pub fn Trie.put(edit self, key: Size, take value: T) {
  claim identical(@at(key), some(value))
  claim every other: Int { other == key or identical(@at(other), (old self).at(other)) }

  while key >= @capacity { @grow() }

  @root.put(@capacity, key, value)
}

fn Trie.grow(edit self) {
  claim every key: Int { identical(@at(key), (old self).at(key)) }

  var children = no_children<T>()
  swap(edit children[0], edit @root)
  @root = :inner(Frozen.of(children))
  @capacity *= width
}

fn Node.put(edit self, span: Int, key: Size, take value: T) {
  proved require is_power(span) and @fits(span)
  claim @fits(span) and identical(@at(span, key), some(value))
  claim every other: Int {
    if other >= 0 and other != key and other / span == key / span {
      identical(@at(span, other), (old self).at(span, other))
    }
  }

  decreases span

  if span < width {
    self = :leaf(value)
    return
  }

  var children = match take replace(edit self, :empty) {
    :inner(shared) => shared
    else => Frozen.of(no_children<T>())
  }

  child_span = span / width
  prove every other: Int {
    if other >= 0 { other / span == other / child_span / width }
  }

  children.edit_value(own => own[key / child_span % width].put(child_span, key, value))
  self = :inner(children)
}

fn no_children<T: Owned + Copy>() -> List<Node<T>> { List.filled(width, Node<T>.empty) }

spec fn is_power(span: Int) -> Bool {
  claim if result { span >= 1 }

  span == 1 or (span >= width and span % width == 0 and is_power(span / width))
}

// Whether the node has the right shape for one that covers `span` keys.
spec fn Node.fits(self, span: Int) -> Bool {
  match self {
    :empty => true
    :leaf(_) => span == 1
    :inner(children) => span >= width
      and children.size == width
      and every child in children { child.fits(span / width) }
  }
}

spec fn Node.at(self, span: Int, key: Int) -> T? {
  match self {
    :leaf(value) => value
    :inner(children) if key >= 0 and span >= width and children.size == width => {
      children[key / (span / width) % width].at(span / width, key)
    }
    else => none
  }
}
