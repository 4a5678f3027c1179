// The reasons why a definition or a query is refused.

import ./terms { spelled }

pub type Mistake =
  | undeclared(Text)      // No parameter or enclosing `fresh` has this name.
  | declared_twice(Text)  // A parameter or an enclosing `fresh` already has this name.
  | leftover_in_goal(Size)

pub Mistake is Shown {
  fn text(self) -> Text {
    match self {
      :undeclared(name) => "the unknown {spelled(name)} isn't declared"
      :declared_twice(name) => "the unknown {spelled(name)} is already declared"
      :leftover_in_goal(number) => "_{number} belongs to an answer, and can't be used in a goal"
    }
  }
}
