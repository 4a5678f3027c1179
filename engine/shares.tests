type Change = split(u8) | end_choice(u8) | hasten(u8) | remove(u8) | turn
type Changes = List<Change> where it.size <= 12

// The model lists the choices that each member is under, and which side of each it's on. A member
// that's choosing is on the last choice in its list.
data Side { choice: Int, name: Int }
data Modeled { name: Int, place: Place, sides: List<Side>, is_choosing: Bool = false }

// A member's share is divided, at each choice, by the number of sides that still have a member.
fn divisor(member: Modeled, members: [Modeled]) -> Int {
  sides = members.flat_map(other => other.sides)
  var product = 1
  for own in member.sides {
    product *= Set.of(sides.filter(side => side.choice == own.choice)).size
  }

  product
}

test "each member gets exactly its share of the turns" (changes: Changes) {
  var shares = Shares<Int>.new()
  var members: List<Modeled> = [Modeled { name: -1, place: shares.add_first(-1), sides: [] }]
  for name, change in changes {
    if members.is_empty() { break }
    match change {
      :split(pick) => {
        edit chosen = members[Int(pick) % members.size]
        if not chosen.is_choosing { chosen.sides.push(Side { choice: name, name: chosen.name }) }
        chosen.is_choosing = true

        var sides = copy chosen.sides
        sides[sides.size - 1].name = name
        added = Modeled { name, place: shares.split(chosen.place, name), sides }
        members.push(added)
      }
      :end_choice(pick) => {
        edit chosen = members[Int(pick) % members.size]
        shares.end_choice(chosen.place)
        chosen.is_choosing = false
      }
      :hasten(pick) => shares.hasten(members[Int(pick) % members.size].place)
      :remove(pick) => shares.remove(members.remove(Int(pick) % members.size).place)
      :turn => _ = shares.next_turn()
    }
  }

  divisors = members.map(member => divisor(member, members))
  var round = 1
  for each in divisors { round *= each / round.gcd(each) }
  turns = List.filled_by(round, _ => shares.next_turn())
  for at, member in members {
    expect turns.count(turn => turn == member.name) == round / divisors[at]
  }

  // A choice has a node only while it has two sides or more.
  sides = Set.of(members.flat_map(member => member.sides)).keys()
  forks = sides.group_by(side => side.choice).count((_, group) => group.size > 1)
  expect shares.nodes.size - shares.vacant.size == members.size + forks
  expect (shares.next_turn() is none) == members.is_empty()
}

test "a chooser that's hastened gets every other turn, and the rest keep their order" {
  var shares = Shares<Char>.new(), turns = ""
  chooser = shares.add_first('*')
  for name in "abc".chars { _ = shares.split(chooser, name) }
  for _ in 0..12 {
    name = shares.next_turn() else panic("there are members")
    turns.push_char(name)
    if name == '*' { shares.hasten(chooser) }
  }

  expect turns == "a*b*c*a*b*c*"
}
