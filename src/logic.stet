// The things that the tutor reasons about: three groups, and statements that relate them.

// Both premises mention the middle group. The other two are the outer groups.
pub type Group = left | middle | right

// One of the eight parts that three rings cut the page into. Anyone stands in exactly one.
pub table Region | in_left: Bool | in_middle: Bool | in_right: Bool {
  left_only      | true          | false           | false
  middle_only    | false         | true            | false
  right_only     | false         | false           | true
  left_middle    | true          | true            | false
  middle_right   | false         | true            | true
  left_right     | true          | false           | true
  all_three      | true          | true            | true
  outside        | false         | false           | false
}

pub fn Region.is_in(self, group: Group) -> Bool {
  match group {
    :left => @in_left
    :middle => @in_middle
    :right => @in_right
  }
}

// Without this, a claim about every world could overlook a kind of person.
pub proof fn everyone_has_a_region(left: Bool, middle: Bool, right: Bool) {
  claim Region.all.count(region => {
    region.is_in(:left) == left
      and region.is_in(:middle) == middle
      and region.is_in(:right) == right
  }) == 1
}

pub table Form | is_universal: Bool {
  all_are      | true
  none_are     | true
  some_are     | false
  some_are_not | false
}

pub data Statement { form: Form, subject: Group, predicate: Group }

pub fn Statement.new(form: Form, subject: Group, predicate: Group) -> Statement {
  Statement { form, subject, predicate }
}

// Whether the statement is about these two groups, in either order.
pub fn Statement.links(self, one: Group, other: Group) -> Bool {
  (@subject == one and @predicate == other) or (@subject == other and @predicate == one)
}

// Whether this is one of the regions that the statement speaks of. A universal statement says that
// they're all empty, and any other says that someone is in one of them.
pub fn Statement.covers(self, region: Region) -> Bool {
  region.is_in(@subject) and region.is_in(@predicate) == (@form is :none_are | :some_are)
}

pub fn Statement.empties(self, region: Region) -> Bool { @form.is_universal and @covers(region) }

// The statement that's true exactly when this one is false.
pub fn Statement.denial(self) -> Statement {
  form: Form = match @form {
    :all_are => :some_are_not
    :none_are => :some_are
    :some_are => :none_are
    :some_are_not => :all_are
  }

  Statement { ..self, form }
}

// "Some bakers are bakers", which says only that there are bakers.
pub fn has_members(group: Group) -> Statement { Statement(:some_are, group, group) }

// The two statements that the student is given.
pub data Premises { first: Statement, second: Statement }
  where first.links(:left, :middle) and second.links(:middle, :right)

// Every statement that connects the outer groups, with the strongest first.
pub const conclusions = [
  Statement(:all_are, :left, :right),
  Statement(:all_are, :right, :left),
  Statement(:none_are, :left, :right),
  Statement(:none_are, :right, :left),
  Statement(:some_are, :left, :right),
  Statement(:some_are, :right, :left),
  Statement(:some_are_not, :left, :right),
  Statement(:some_are_not, :right, :left),
]

// The claims about "nothing" rely on both `links` and `conclusions`.
pub proof fn no_conclusion_is_left_out(statement: Statement) {
  spec is_outer = statement.subject is not :middle
    and statement.predicate is not :middle
    and statement.subject != statement.predicate
  claim statement.links(:left, :right) == is_outer and conclusions.has(statement) == is_outer
}

// The setting for whether a group may have no members.
pub type Emptiness = may_be_empty | never_empty

pub fn Emptiness.other(self) -> Emptiness {
  match self {
    :may_be_empty => :never_empty
    :never_empty => :may_be_empty
  }
}

// All that the student may assume. Judging and drawing both start from one of these.
pub data Given { premises: Premises, emptiness: Emptiness }

// The premises, followed by whatever the setting adds to them.
pub fn Given.statements(self) -> List<Statement> {
  Premises { first, second } = @premises
  match @emptiness {
    :may_be_empty => [first, second]
    :never_empty => [first, second, has_members(:left), has_members(:middle), has_members(:right)]
  }
}
