// The things that the tutor reasons about: three groups, and statements that relate them.

// Both premises mention the middle group. The other two are the outer groups.
pub type Group = left | middle | right

pub table Form | is_universal: Bool {
  all_are      | true
  none_are     | true
  some_are     | false
  some_are_not | false
}

pub data Statement { form: Form, subject: Group, predicate: Group }

pub fn Statement.new(form: Form, subject: Group, predicate: Group) -> Statement {
  Statement { form, subject, predicate }
}

// Whether the statement is about these two groups, in either order.
pub fn Statement.links(self, one: Group, other: Group) -> Bool {
  (@subject == one and @predicate == other) or (@subject == other and @predicate == one)
}

// The two statements that the student is given.
pub data Premises { first: Statement, second: Statement }
  where first.links(:left, :middle) and second.links(:middle, :right)

// The setting for whether a group may have no members.
pub type Emptiness = may_be_empty | never_empty

pub fn Emptiness.other(self) -> Emptiness {
  match self {
    :may_be_empty => :never_empty
    :never_empty => :may_be_empty
  }
}
