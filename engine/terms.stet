// The trees that callers put in goals and get back in answers.

import json

// Children are shared, so copying a term takes constant time.
pub type Term =
  | atom(Text)
  | number(Int)
  | empty  // The list with no items.
  | pair(Frozen<Term>, Frozen<Term>)  // A list's first item, and the rest of that list.
  | node(Text, Frozen<List<Term>>)  // A label, and any number of children.
  | unknown(Text)  // Only goals have these.
  | leftover(Size)  // Only answers have these. It's an unknown that the search didn't bind.

// Returns a list's items, or none if the term isn't a list that's known up to its end.
pub fn Term.items(self) -> List<Term>? {
  var items = List<Term>(), rest: read Term = self
  while rest is :pair(head, tail) {
    items.push(head.value)
    rest = tail.value
  }

  if rest is :empty { items } else { none }
}

// A part of a term's text that hasn't been written yet.
type Piece = whole(read Term) | rest_of_list(read Term) | mark(Str)

pub Term is Shown {
  // A search can build terms of any depth, so this doesn't recurse.
  fn text(self) -> Text {
    var out = "", pending: List<Piece> = [:whole(self)]
    while pending.pop() is some(piece) {
      match piece {
        :mark(mark) => out.add(mark)
        :whole(:atom(name)) => out.add(spelled(name))
        :whole(:number(number)) => out.add_int(number)
        :whole(:empty) => out.add("[]")
        :whole(:unknown(name)) => out.add("?{spelled(name)}")
        :whole(:leftover(number)) => out.add("_{number}")
        :whole(:pair(head, tail)) => {
          out.add("[")
          pending.extend([:rest_of_list(tail.value), :whole(head.value)])
        }
        :whole(:node(label, children)) => {
          out.add("{spelled(label)}(")
          pending.push(:mark(")"))
          for at, child in reverse children {
            pending.push(:whole(child))
            if at > 0 { pending.push(:mark(", ")) }
          }
        }
        :rest_of_list(:empty) => out.add("]")
        :rest_of_list(:pair(head, tail)) => {
          out.add(", ")
          pending.extend([:rest_of_list(tail.value), :whole(head.value)])
        }
        :rest_of_list(tail) => {
          out.add(" | ")
          pending.extend([:mark("]"), :whole(tail)])
        }
      }
    }

    out
  }
}

// Quotes a name unless it's a plain word, so that no atom looks like a number, a leftover or a
// list.
pub fn spelled(name: Str) -> Text {
  is_word = name.get(0) is some(first)
    and first.is_letter()
    and name.bytes.all(byte => byte.is_letter() or byte.is_digit() or byte == '_')

  if is_word { name } else { json.quote(name) }
}
