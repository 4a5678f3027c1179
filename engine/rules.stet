// A set of named relations.

import ./goals { Goal, Relation, compile }
import ./mistakes { BadCall, Mistake }
import ./search { Search }

// A copy takes constant time, and doesn't see what's defined in the original later.
pub type Rules { relations: Frozen<Map<Text, Relation>> }

pub fn Rules.new() -> Rules { Rules { relations: Frozen.of(Map<Text, Relation>()) } }

// Adds a relation, which holds of its parameters whenever `body` does. The body may call this
// relation, and ones that aren't defined yet. A definition that's refused changes nothing.
pub fn Rules.define(edit self, name: Str, parameters: [Text], body: Goal) fails Mistake {
  @add(name, parameters, body, is_remembered: false)
}

// The same, for a relation that's remembered. A search works out each different call of it once,
// and gives each caller each different answer once, so a cycle that finds nothing new ends.
pub fn Rules.define_remembered(edit self, name: Str, parameters: [Text], body: Goal) fails Mistake {
  @add(name, parameters, body, is_remembered: true)
}

fn Rules.add(edit self, name: Str, parameters: [Text], body: Goal, is_remembered: Bool) {
  if @relations.has(name) { fail Mistake.defined_twice(name) }

  relation = Relation { ..compile(parameters, body, @relations.size), is_remembered }
  @relations.edit_value(relations => relations[name] = relation)
}

// Starts a search for values of the unknowns that make the goal hold. It takes no steps yet.
pub fn Rules.ask(self, unknowns: [Text], goal: Goal) -> Search fails Mistake {
  query = compile(unknowns, goal, @relations.size)
  reached = @check_calls(query)
  Search.new(
    @relations,
    unknowns,
    query,
    remembers: reached.any(name => @relations[name].is_remembered),
  )
}

// Fails unless every call that the query could lead to can be made. Returns the names called.
fn Rules.check_calls(self, query: Relation) -> Set<Text> {
  var pending: List<(Text?, read Relation)> = [(none, query)], reached = Set<Text>()
  while pending.pop() is some((caller, relation)) {
    for call in relation.calls {
      bad_call = BadCall { caller, name: call.name, argument_count: call.arguments.size }
      callee = @relations.get(call.name) else fail Mistake.undefined(bad_call)
      if callee.arity != call.arguments.size {
        fail Mistake.wrong_argument_count(bad_call, callee.arity)
      }

      if reached.add(call.name) { pending.push((call.name, callee)) }
    }
  }

  reached
}
