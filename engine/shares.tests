type Change = split(u8) | remove(u8) | turn
type Changes = List<Change> where it.size <= 12

// The model lists the splits that each member is under, and which side of each it's on.
data Modeled { name: Int, place: Place, sides: List<(Int, Bool)> }

// A member's share is halved by each split that still has a member on its other side.
fn halvings(member: Modeled, members: [Modeled]) -> Size {
  member.sides.count(((split, side)) => members.any(other => other.sides.has((split, not side))))
}

test "each member gets exactly its share of the turns" (changes: Changes) {
  var shares = Shares<Int>.new()
  var members: List<Modeled> = [Modeled { name: -1, place: shares.add_first(-1), sides: [] }]
  for name, change in changes {
    if members.is_empty() { break }
    match change {
      :split(pick) => {
        edit chosen = members[Int(pick) % members.size]
        place = shares.split(chosen.place, name)
        added = Modeled { name, place, sides: chosen.sides + [(name, true)] }
        chosen.sides.push((name, false))
        members.push(added)
      }
      :remove(pick) => shares.remove(members.remove(Int(pick) % members.size).place)
      :turn => _ = shares.next_turn()
    }
  }

  round: Int = 1 << (members.map(member => halvings(member, members)).max() else 0)
  turns = List.filled_by(round, _ => shares.next_turn())
  for member in members {
    expect turns.count(turn => turn == member.name) == round >> halvings(member, members)
  }

  expect shares.nodes.size - shares.vacant.size == max(2 * members.size - 1, 0)
  expect (shares.next_turn() is none) == members.is_empty()
}
