// A stack that's copied in constant time, since copies share their items.

pub type Stack<T: Owned + Copy> { top: Frozen<Link<T>>? = none }

type Link<T: Owned + Copy> { item: T, below: Stack<T> }

// The items, from the top down.
pub spec fn Stack.contents(self) -> [T] {
  if @top is some(link) { [link.item] + link.below.contents() } else { [] }
}

pub fn Stack.new() -> Stack<T> { Stack {} }

pub fn Stack.is_empty(self) -> Bool {
  claim result == (@contents().size == 0)

  @top is none
}

pub fn Stack.first(self) -> read T? {
  claim identical(result, @contents().first())

  if @top is some(link) { link.item } else { none }
}

// Returns how many items there are, or `most` if there are more.
pub fn Stack.size_up_to(self, most: Size) -> Size {
  var rest: read Stack<T> = self, size = 0
  while size < most and rest.top is some(link) {
    rest = link.below
    size += 1
  }

  size
}

pub fn Stack.push(edit self, take item: T) {
  claim identical(@contents(), [item] + (old self).contents())

  @top = Frozen.of(Link { item, below: Stack { top: @top.take() } })
}

pub fn Stack.pop(edit self) -> T? {
  claim (result is none) == ((old self).contents().size == 0)
  claim if result is some(popped) { identical((old self).contents(), [popped] + @contents()) }

  Link { item, below } = take (try @top.take()).into_owned()
  self = below
  item
}

// Returns the items in the order that they were pushed.
pub fn Stack.items(self) -> List<T> {
  claim identical(result, @contents().reversed())

  var rest = copy self, items = List<T>()
  while rest.pop() is some(item) { items.push(item) }

  items.reverse()
  items
}
