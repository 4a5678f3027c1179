// A program that uses the package. It defines what it means to join two lists, and then asks for
// each of the three.

import relations { Goal, Rules, Term, list, pair }

const front = Term.unknown("front")
const back = Term.unknown("back")
const whole = Term.unknown("whole")
const first = Term.unknown("first")
const front_rest = Term.unknown("front_rest")
const whole_rest = Term.unknown("whole_rest")

fn list_rules() -> Rules {
  var rules = Rules.new()
  rules.define("join", ["front", "back", "whole"], :any_of([
    :all_of([:equal(front, :empty), :equal(back, whole)]),
    :fresh(["first", "front_rest", "whole_rest"], :all_of([
      :equal(front, pair(first, front_rest)),
      :equal(whole, pair(first, whole_rest)),
      :call("join", [front_rest, back, whole_rest]),
    ])),
  ]))

  rules.define("forever", [], :any_of([:call("forever", []), :call("forever", [])]))
  rules
}

fn words(text: Str) -> Term { list(text.words().map(word => Term.atom(word))) }

fn show(rules: Rules, question: Str, unknowns: [Text], goal: Goal) {
  var search = rules.ask(unknowns, goal)
  batch = search.collect(count: 4, budget: 1000)

  Console.print(question)
  for answer in batch.answers { Console.print("  {answer}") }
  match batch.stop {
    :finished => Console.print("  That's all.")
    :enough => Console.print("  There may be more.")
    :out_of_steps => Console.print("  Still looking after {search.steps_taken} steps.")
  }
}

fn main() {
  rules = list_rules()
  (start, end, sentence) = (words("run both"), words("ways"), words("run both ways"))

  show(rules, "What do two lists make?", ["whole"], :call("join", [start, end, whole]))
  show(rules, "What came before?", ["front"], :call("join", [front, end, sentence]))
  show(rules, "How can it be split?", ["front", "back"], :call("join", [front, back, sentence]))

  ends_well = Goal.fresh(["front"], :call("join", [front, end, whole]))
  starts_otherwise = Goal.fresh(["first", "back"], :all_of([
    :equal(whole, pair(first, back)),
    :differ(first, :atom("ways")),
  ]))

  show(rules, "What ends with `ways`, but doesn't start with it?", ["whole"], :all_of([
    ends_well,
    starts_otherwise,
  ]))
  show(rules, "Does an endless branch get in the way?", ["back"], :any_of([
    :call("forever", []),
    :call("join", [start, back, sentence]),
  ]))
}
