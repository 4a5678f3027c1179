// A map from numbers to values that's copied in constant time. Copies share whatever neither has
// changed, so a branch of the search can split without duplicating its bindings.

const width = 8

// Every key is below `capacity`, which is a power of `width`.
pub type Trie<T: Owned + Copy> { root: Node<T> = :empty, capacity: Capacity = 1 }

type Capacity = Int where it >= 1

// Each child covers an equal part of its parent's keys, and a leaf covers one key.
type Node<T: Owned + Copy> = empty | leaf(T) | inner(Frozen<List<Node<T>>>)

pub fn Trie.new() -> Trie<T> { Trie {} }

pub fn Trie.get(self, key: Size) -> read T? {
  if key >= @capacity { return none }

  var node: read Node<T> = @root, span = @capacity
  while node is :inner(children) {
    span /= width
    node = children[key / span % width]
  }

  if node is :leaf(value) { value } else { none }
}

pub fn Trie.put(edit self, key: Size, take value: T) {
  while key >= @capacity {
    var children = no_children<T>()
    swap(edit children[0], edit @root)
    @root = :inner(Frozen.of(children))
    @capacity *= width
  }

  @root.put(@capacity, key, value)
}

fn Node.put(edit self, span: Int, key: Size, take value: T) {
  decreases span

  if span < width {
    self = :leaf(value)
    return
  }

  var children = match take replace(edit self, :empty) {
    :inner(shared) => shared
    else => Frozen.of(no_children<T>())
  }

  child_span = span / width
  children.edit_value(own => own[key / child_span % width].put(child_span, key, value))
  self = :inner(children)
}

fn no_children<T: Owned + Copy>() -> List<Node<T>> { List.filled(width, Node<T>.empty) }
