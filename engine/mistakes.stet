// The reasons why a definition or a query is refused.

import ./terms { spelled }

pub type Mistake =
  | undeclared(Text)      // No parameter or enclosing `fresh` has this name.
  | declared_twice(Text)  // A parameter or an enclosing `fresh` already has this name.
  | leftover_in_goal(Size)
  | defined_twice(Text)
  | undefined(BadCall)
  | wrong_argument_count(BadCall, Size)  // The call, and how many the relation takes.

pub data BadCall {
  caller: Text?,  // The relation that makes the call, or none if the query does.
  name: Text,
  argument_count: Size,
}

pub Mistake is Shown {
  fn text(self) -> Text {
    match self {
      :undeclared(name) => "the unknown {spelled(name)} isn't declared"
      :declared_twice(name) => "the unknown {spelled(name)} is already declared"
      :leftover_in_goal(number) => "_{number} belongs to an answer, and can't be used in a goal"
      :defined_twice(name) => "the relation {spelled(name)} is already defined"
      :undefined(call) => "{call.description()}, which isn't defined"
      :wrong_argument_count(call, arity) => {
        given = call.argument_count.with_noun("argument", "arguments")
        "{call.description()} with {given}, but it takes {arity}"
      }
    }
  }
}

fn BadCall.description(self) -> Text {
  caller = if @caller is some(name) { spelled(name) } else { "the query" }
  "{caller} calls {spelled(@name)}"
}
