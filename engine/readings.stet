// What values mean, as plain trees. Only claims and proofs use this, so it may recurse.

import ./patterns { Pattern, Symbol, Unknown, Value }

// A finite term, with nothing shared and no bindings to follow.
pub spec type Tree = leaf(Int) | node(Symbol, List<Tree>)

// Gives each unknown a tree. Each starts as its own leaf, and then leaves are replaced in turn.
pub spec type Reading = blank | replacing(Reading, Int, Tree)

pub spec fn Reading.of_unknown(self, unknown: Int) -> Tree {
  match self {
    :blank => :leaf(unknown)
    :replacing(earlier, leaf, tree) => earlier.of_unknown(unknown).replaced(leaf, tree)
  }
}

pub spec fn Reading.of_pattern(self, pattern: Pattern, frame: Int) -> Tree {
  match pattern {
    :slot(slot) => @of_unknown(frame + slot)
    :compound(shape) => :node(shape.symbol, shape.parts.map(part => @of_pattern(part, frame)))
  }
}

pub spec fn Reading.tree(self, value: Value) -> Tree {
  match value {
    :unknown(unknown) => @of_unknown(unknown)
    :compound(shape, frame) => @of_pattern(:compound(shape), frame)
  }
}

pub spec fn Reading.equates(self, left: Value, right: Value) -> Bool { @tree(left) == @tree(right) }

// Whether the frame's first unknowns read as the arguments do.
pub spec fn Reading.passes(self, arguments: [Value], frame: Int) -> Bool {
  every slot, argument in arguments { @of_unknown(frame + slot) == @tree(argument) }
}

// Whether no unknown reads as a newer one.
pub spec fn Reading.prefers_older(self) -> Bool {
  every unknown: Unknown {
    if @of_unknown(unknown) is :leaf(leaf) { leaf <= unknown }
  }
}

pub spec fn Tree.replaced(self, unknown: Int, tree: Tree) -> Tree {
  match self {
    :leaf(leaf) => if leaf == unknown { tree } else { self }
    :node(symbol, children) => :node(symbol, children.map(child => child.replaced(unknown, tree)))
  }
}

pub spec fn Tree.contains(self, unknown: Int) -> Bool {
  match self {
    :leaf(leaf) => leaf == unknown
    :node(_, children) => any child in children { child.contains(unknown) }
  }
}

pub spec fn Tree.weight(self) -> Int {
  claim result >= 1

  match self {
    :leaf(_) => 1
    :node(_, children) => 1 + children.sum(child => child.weight())
  }
}

pub proof fn children_are_lighter(tree: Tree) {
  claim if tree is :node(_, children) {
    every child in children { child.weight() < tree.weight() }
  }
}

pub proof fn replacing_absent_leaf(whole: Tree, unknown: Int, tree: Tree) {
  claim if not whole.contains(unknown) { whole.replaced(unknown, tree) == whole }

  if whole is :node(_, children) {
    prove every child in children {
      if not child.contains(unknown) { child.replaced(unknown, tree) == child }
    } by {
      replacing_absent_leaf(child, unknown, tree)
    }
  }
}

pub proof fn leaves_after_replacing(whole: Tree, unknown: Int, tree: Tree) {
  claim every leaf: Int {
    if whole.replaced(unknown, tree).contains(leaf) {
      whole.contains(leaf) or (whole.contains(unknown) and tree.contains(leaf))
    }
  }

  if whole is :node(_, children) {
    prove every child in children {
      every leaf: Int {
        if child.replaced(unknown, tree).contains(leaf) {
          child.contains(leaf) or (child.contains(unknown) and tree.contains(leaf))
        }
      }
    } by {
      leaves_after_replacing(child, unknown, tree)
    }
  }
}

pub proof fn replacing_in_value(reading: Reading, unknown: Int, tree: Tree, value: Value) {
  claim Reading.replacing(reading, unknown, tree).tree(value)
    == reading.tree(value).replaced(unknown, tree)

  if value is :compound(shape, frame) {
    replacing_in_pattern(reading, unknown, tree, :compound(shape), frame)
  }
}

proof fn replacing_in_pattern(
  reading: Reading,
  unknown: Int,
  tree: Tree,
  pattern: Pattern,
  frame: Int,
) {
  spec next = Reading.replacing(reading, unknown, tree)
  claim next.of_pattern(pattern, frame)
    == reading.of_pattern(pattern, frame).replaced(unknown, tree)

  if pattern is :compound(shape) {
    prove every part in shape.parts {
      next.of_pattern(part, frame) == reading.of_pattern(part, frame).replaced(unknown, tree)
    } by {
      replacing_in_pattern(reading, unknown, tree, part, frame)
    }
  }
}

// Each leaf of a pattern's tree comes from one of its slots.
pub proof fn leaf_has_a_slot(reading: Reading, leaf: Int, pattern: Pattern, frame: Int, end: Int) {
  claim if pattern.is_below(end) and reading.of_pattern(pattern, frame).contains(leaf) {
    any slot in 0..end { reading.of_unknown(frame + slot).contains(leaf) }
  }

  if pattern is :compound(shape) {
    prove every part in shape.parts {
      if part.is_below(end) and reading.of_pattern(part, frame).contains(leaf) {
        any slot in 0..end { reading.of_unknown(frame + slot).contains(leaf) }
      }
    } by {
      leaf_has_a_slot(reading, leaf, part, frame, end)
    }
  }
}
