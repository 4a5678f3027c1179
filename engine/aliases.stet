// Shortcuts along chains of unknowns that are bound to one another.
//
// Of two unknowns it's always the newer that's bound, so making n of them equal can leave a chain
// of n bindings. Here each such group is a balanced tree instead. Its members lead up to one of
// them, the hub, and that leads to the oldest.

import ./patterns { Unknown }
import ./readings { Reading }
import ./trie { Trie }

pub type Aliases {
  shortcuts: Trie<Unknown> = Trie.new(),  // A member that has none follows its binding.
  hubs: Trie<Hub> = Trie.new(),           // By the group's oldest unknown.
}

// A group has at least 2^height members.
type Hub { unknown: Unknown, height: Size = 0 }

// Whether the members of each group read alike.
pub spec fn Aliases.hold_in(self, reading: Reading) -> Bool {
  (every member: Unknown {
    if @shortcuts.at(member) is some(next) {
      reading.of_unknown(member) == reading.of_unknown(next)
    }
  })
    and every oldest: Unknown {
      if @hubs.at(oldest) is some(hub) {
        reading.of_unknown(oldest) == reading.of_unknown(hub.unknown)
      }
    }
}

pub fn Aliases.new() -> Aliases {
  claim every reading: Reading { result.hold_in(reading) }

  Aliases {}
}

pub fn Aliases.shortcut(self, member: Unknown) -> Unknown? {
  claim every reading: Reading {
    if @hold_in(reading) and result is some(next) {
      reading.of_unknown(member) == reading.of_unknown(next)
    }
  }

  @shortcuts.get(member)
}

// Records that `newer` has been bound to `older`. Each was the oldest of its group.
pub fn Aliases.join(edit self, older: Unknown, newer: Unknown) {
  claim every reading: Reading {
    if (old self).hold_in(reading) and reading.of_unknown(older) == reading.of_unknown(newer) {
      @hold_in(reading)
    }
  }

  var hub = @hubs.get(newer) else {
    if @hubs.get(older) is none { @hubs.put(older, Hub { unknown: newer }) }
    return
  }

  @shortcuts.put(newer, hub.unknown)
  if @hubs.get(older) is some(other) {
    (short, tall) = if other.height < hub.height { (other, hub) } else { (hub, other) }
    @shortcuts.put(short.unknown, tall.unknown)
    hub = Hub { unknown: tall.unknown, height: max(tall.height, short.height + 1) }
  }

  @shortcuts.put(hub.unknown, older)
  @hubs.put(older, hub)
}
