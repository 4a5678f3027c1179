import ./terms { Term }

const x = Term.unknown("x")

fn complaint(rules: Rules, query: Goal) -> Text {
  _ = rules.ask(["x"], query) catch mistake { return "{mistake}" }
  "none"
}

test "relations may be defined in any order, but all that a query can reach must be there" {
  var rules = Rules.new()
  rules.define("even", ["x"], :call("odd", [x]))
  expect complaint(rules, :equal(x, x)) == "none"
  expect complaint(rules, :call("odd", [x])) == "the query calls odd, which isn't defined"
  expect complaint(rules, :call("even", [x])) == "even calls odd, which isn't defined"

  rules.define("odd", ["x"], :call("even", [x]))
  expect complaint(rules, :call("even", [x])) == "none"
  expect complaint(rules, :call("even", [x, x]))
    == "the query calls even with 2 arguments, but it takes 1"
}

test "a definition that's refused changes nothing" {
  var rules = Rules.new()
  expect rules.define("same", [], :equal(x, x)) fails :undeclared("x")
  rules.define("same", ["x"], :equal(x, x))
  expect rules.define("same", [], :all_of([])) fails :defined_twice("same")
  expect complaint(rules, :call("same", [x])) == "none"
}

test "a remembered relation is refused for the same mistakes" {
  var rules = Rules.new()
  rules.define("plain", [], :all_of([]))
  expect rules.define_remembered("plain", [], :all_of([])) fails :defined_twice("plain")
  expect rules.define_remembered("kept", [], :equal(x, x)) fails :undeclared("x")
  expect rules.define_remembered("kept", ["x", "x"], :equal(x, x)) fails :declared_twice("x")
  expect rules.define_remembered("kept", ["x"], :equal(x, :leftover(0))) fails :leftover_in_goal(0)

  rules.define_remembered("kept", ["x"], :call("odd", [x]))
  expect rules.define("kept", [], :all_of([])) fails :defined_twice("kept")
  expect complaint(rules, :call("kept", [x])) == "kept calls odd, which isn't defined"
  expect complaint(rules, :call("kept", []))
    == "the query calls kept with 0 arguments, but it takes 1"
}

test "a copy of the rules doesn't see what's defined later, even for a call that could never run" {
  var rules = Rules.new()
  rules.define("early", ["x"], :any_of([
    :equal(x, :number(1)),
    :all_of([:any_of([]), :call("late", [x])]),
  ]))

  earlier = copy rules
  rules.define("late", ["x"], :equal(x, :number(2)))
  var search = rules.ask(["x"], :call("early", [x]))
  batch = search.collect(count: 2, budget: 100)
  expect batch.answers.map(answer => "{answer}") == ["x = 1"] and batch.stop is :finished
  expect complaint(earlier, :call("early", [x])) == "early calls late, which isn't defined"
}
