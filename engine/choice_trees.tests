import random

type Change = split(u8) | hand_over(u8) | end_choice(u8) | hasten(u8) | remove(u8) | turn
type Changes = List<Change> where it.size <= 12

// The model lists the choices that each member is under, and which side of each it's on. A member
// that's choosing is on the last choice in its list.
data Side { choice: Int, name: Int }
data Modeled { name: Int, leaf: NodeId, sides: List<Side>, is_choosing: Bool = false }

// A member's share is divided, at each choice, by the number of sides that still have a member.
fn divisor(member: Modeled, members: [Modeled]) -> Int {
  sides = members.flat_map(other => other.sides)
  var product = 1
  for own in member.sides {
    product *= Set.of(sides.filter(side => side.choice == own.choice)).size
  }

  product
}

fn ChoiceTrees.next_member(edit self) -> Member? { @member(@next_turn(try @root(0))) }

data Trial { trees: ChoiceTrees<Int>, members: List<Modeled> }

fn Trial.new() -> Trial {
  var trees = ChoiceTrees<Int>.new()
  leaf = trees.add_tree(0, -1)
  Trial { trees, members: [Modeled { name: -1, leaf, sides: [] }] }
}

fn Modeled.choose(edit self, choice: Int) {
  if not @is_choosing { @sides.push(Side { choice, name: @name }) }
  @is_choosing = true
}

// The sides of a new alternative in the choice that this member is making.
fn Modeled.beside(self, name: Int) -> List<Side> {
  var sides = copy @sides
  sides[sides.size - 1].name = name
  sides
}

fn Trial.apply(edit self, name: Int, change: Change) {
  if @members.is_empty() { return }
  match change {
    :split(pick) => {
      edit chosen = @members[Int(pick) % @members.size]
      chosen.choose(name)
      added = Modeled { name, leaf: @trees.split(chosen.leaf, name), sides: chosen.beside(name) }
      @members.push(added)
    }
    :hand_over(pick) => {
      edit chosen = @members[Int(pick) % @members.size]
      chosen.choose(name)
      chosen.is_choosing = false
      leaf = @trees.hand_over(chosen.leaf, name)
      added = Modeled { name, leaf, sides: chosen.beside(name), is_choosing: true }
      @members.push(added)
    }
    :end_choice(pick) => {
      edit chosen = @members[Int(pick) % @members.size]
      @trees.end_choice(chosen.leaf)
      chosen.is_choosing = false
    }
    :hasten(pick) => @trees.hasten(@members[Int(pick) % @members.size].leaf)
    :remove(pick) => _ = @trees.remove(@members.remove(Int(pick) % @members.size).leaf)
    :turn => _ = @trees.next_member()
  }
}

fn Trial.expect_exact_shares(edit self) {
  divisors = @members.map(member => divisor(member, @members))
  var round = 1
  for each in divisors { round *= each / round.gcd(each) }
  turns = List.filled_by(round, _ => @trees.next_member())
  for at, member in @members {
    expect turns.count(turn => turn == member.name) == round / divisors[at]
  }

  expect (@trees.next_member() is none) == @members.is_empty()
}

test "each member gets exactly its share of the turns" (changes: Changes) {
  var trial = Trial.new()
  for name, change in changes { trial.apply(name, change) }
  trial.expect_exact_shares()

  // A choice has a node only while it has two sides or more.
  sides = Set.of(trial.members.flat_map(member => member.sides)).keys()
  forks = sides.group_by(side => side.choice).count((_, group) => group.size > 1)
  expect trial.trees.nodes.size - trial.trees.vacant.size == trial.members.size + forks
}

test "each member keeps exactly its share through a long run of changes" (seed: u32) {
  var rng = random.new(seed), trial = Trial.new()
  for name in 0..20 {
    pick = u8(rng.below(256))
    trial.apply(name, match rng.below(8) {
      0 | 1 => :split(pick)
      2 | 3 => :remove(pick)
      4 => :end_choice(pick)
      5 => :hasten(pick)
      else => :hand_over(pick)
    })

    trial.expect_exact_shares()
  }
}

test "a chooser that's hastened gets every other turn, and the rest keep their order" {
  var trees = ChoiceTrees<Char>.new(), turns = ""
  chooser = trees.add_tree(0, '*')
  for name in "abc".chars { _ = trees.split(chooser, name) }
  for _ in 0..12 {
    name = trees.next_member() else panic("there are members")
    turns.push_char(name)
    if name == '*' { trees.hasten(chooser) }
  }

  expect turns == "a*b*c*a*b*c*"
}
