// Lets the occurs check skip most of a large term.
//
// Each unknown has a rank, which starts as its own number and can fall while it's unbound. It's
// only bound to a term whose unknowns all rank below it, so that term can't contain it. And since
// no binding raises the highest rank in any term, a limit that has been found for one stays true.

import ./patterns { Frame, Shape, Unknown, Value }
import ./readings { Reading, Tree, leaf_has_a_slot, leaves_after_replacing, replacing_in_value }
import ./trie { Trie }

pub type Ranks {
  lowered: Trie<Int> = Trie.new(),
  limits: Trie<Trie<Limit>> = Trie.new(),  // For compound values, by frame and then by shape.
}

// No unknown in the value's tree ranks higher than this.
type Limit { value: Value, rank: Int }

// The limit for a term with no unknowns.
pub const lowest = Int.min_value()

pub spec fn Ranks.rank(self, leaf: Int) -> Int { @lowered.at(leaf) else leaf }

// Whether no unknown in the tree ranks above the limit.
pub spec fn Ranks.is_within(self, tree: Tree, limit: Int) -> Bool {
  every leaf: Int {
    if tree.contains(leaf) { @rank(leaf) <= limit }
  }
}

// Whether the limits are true of this reading, as is each unknown's rank as a limit on its tree.
pub spec fn Ranks.suit(self, reading: Reading) -> Bool {
  (every holder: Unknown {
    @rank(holder) <= holder and @is_within(reading.of_unknown(holder), @rank(holder))
  })
    and every frame: Int {
      every shape: Int {
        if @limits.at(frame) is some(shapes) and shapes.at(shape) is some(limit) {
          @is_within(reading.tree(limit.value), limit.rank)
        }
      }
    }
}

pub fn Ranks.new() -> Ranks {
  claim result.suit(:blank)

  Ranks {}
}

pub fn Ranks.of(self, unknown: Unknown) -> Int {
  claim result == @rank(unknown)

  @lowered.get(unknown) else unknown
}

pub fn Ranks.lower(edit self, unknown: Unknown, rank: Int, reading: ProofOnly<Reading>) {
  proved require rank <= @rank(unknown) and @suit(reading)
  proved require reading.of_unknown(unknown) == :leaf(unknown)
  claim @suit(reading)
  claim every leaf: Int {
    @rank(leaf) == if leaf == unknown { rank } else { (old self).rank(leaf) }
  }

  @lowered.put(unknown, rank)
}

// Returns a limit on the ranks in a value's tree, without looking inside it.
pub fn Ranks.limit(self, value: Value, reading: ProofOnly<Reading>) -> Int {
  proved require @suit(reading)
  claim @is_within(reading.tree(value), result)
  claim if value is :unknown(holder) { result == @rank(holder) }

  match value {
    :unknown(unknown) => @of(unknown)
    :compound(shape, frame) => {
      prove every leaf: Int {
        if reading.tree(value).contains(leaf) {
          any slot in 0..shape.slot_end { reading.of_unknown(frame + slot).contains(leaf) }
        }
      } by {
        leaf_has_a_slot(reading, leaf, :compound(shape), frame, shape.slot_end)
      }

      if shape.slot_end == 0 { return lowest }

      id = shape.id_in(frame)
      if @limits.get(id.frame) is some(shapes)
          and shapes.get(id.shape) is some(limit)
          and limit.value == value {
        return limit.rank
      }

      value.unknown_end() - 1
    }
  }
}

pub fn Ranks.set_limit(
  edit self,
  shape: Frozen<Shape>,
  frame: Frame,
  rank: Int,
  reading: ProofOnly<Reading>,
) {
  proved require @suit(reading) and @is_within(reading.tree(:compound(shape, frame)), rank)
  claim @suit(reading)
  claim every leaf: Int { @rank(leaf) == (old self).rank(leaf) }

  id = shape.id_in(frame)
  var shapes = copy @limits.get(id.frame) else Trie.new()
  shapes.put(id.shape, Limit { value: :compound(shape, frame), rank })
  @limits.put(id.frame, shapes)
}

// Binding an unknown to a tree that ranks below it keeps every limit true.
pub proof fn binding_keeps_limits(ranks: Ranks, reading: Reading, unknown: Unknown, tree: Tree) {
  require ranks.suit(reading) and ranks.is_within(tree, ranks.rank(unknown) - 1)

  spec next = Reading.replacing(reading, unknown, tree)
  claim ranks.suit(next)

  // First for each unknown's rank.
  prove every holder: Unknown { ranks.is_within(next.of_unknown(holder), ranks.rank(holder)) } by {
    stays_within(ranks, reading.of_unknown(holder), ranks.rank(holder), unknown, tree)
  }

  // Then for each limit that has been found.
  prove every limit: Limit {
    if ranks.is_within(reading.tree(limit.value), limit.rank) {
      ranks.is_within(next.tree(limit.value), limit.rank)
    }
  } by {
    replacing_in_value(reading, unknown, tree, limit.value)

    // The prover can find this, but a longer search may fail in a caller's project.
    stays_within(ranks, reading.tree(limit.value), limit.rank, unknown, tree)
  }
}

// The same, for one limit.
proof fn stays_within(ranks: Ranks, whole: Tree, limit: Int, unknown: Unknown, tree: Tree) {
  require ranks.is_within(whole, limit) and ranks.is_within(tree, ranks.rank(unknown) - 1)
  claim ranks.is_within(whole.replaced(unknown, tree), limit)

  leaves_after_replacing(whole, unknown, tree)
}
