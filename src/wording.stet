// Gives the groups names, and puts statements into English.
import ./logic { Form, Group, Region, Statement }
import ./names { Name }
import ./slips { is_one_slip }

// A noun is given in the singular, and its plural has to be made by adding an s. A label is a name
// that was supplied. Nothing is known of its grammar, so it's never changed.
pub type Term = noun(Text) | adjective(Text) | label(Name)

// As in "bakers" or "tall people".
pub fn Term.plural(self) -> Text {
  match self {
    :noun(word) => "{word}s"
    :adjective(word) => "{word} people"
    :label(name) => name.text
  }
}

// As in "(they are) bakers" or "(they are) tall".
pub fn Term.after_are(self) -> Text {
  match self {
    :noun(_) | :label(_) => @plural()
    :adjective(word) => word
  }
}

// As in "(she is) a baker", "(she is) tall" or "(she is) in mammals".
pub fn Term.after_is(self) -> Text {
  match self {
    :noun(word) if word.get(0) is some('a' | 'e' | 'i' | 'o' | 'u') => "an {word}"
    :noun(word) => "a {word}"
    :adjective(word) => word
    :label(name) => "in {name.text}"
  }
}

// The ways to write the group's name in an answer. A label has too many to list, so it gives those
// that are nearest to `name`. Here and below, that has to be folded and single-spaced.
fn Term.spellings_near(self, name: Str) -> List<Text> {
  match self {
    :noun(word) => [@plural(), word]
    :adjective(word) => [@plural(), word, "{word} person"]
    :label(label) => label.spellings_near(name)
  }
}

pub fn Term.is_called(self, name: Str) -> Bool { @spellings_near(name).has(name) }

// Whether `name` is one slip from something that the group is called. A missing name never is,
// even if the group's has only one letter.
pub fn Term.is_nearly_called(self, name: Str) -> Bool {
  not name.is_empty() and @spellings_near(name).any(spelling => is_one_slip(name, spelling))
}

// The names of a puzzle's groups.
pub data Topic { left: Term, middle: Term, right: Term }

pub fn Topic.term(self, group: Group) -> Term {
  match group {
    :left => @left
    :middle => @middle
    :right => @right
  }
}

// What someone in `region` is, for each of these groups, as in "a baker" and "not tall".
pub fn Topic.describe(self, region: Region, groups: [Group]) -> List<Text> {
  groups.map(group => {
    word = @term(group).after_is()
    if region.is_in(group) { word } else { "not {word}" }
  })
}

// As in "some singers are tall", with no capital or full stop.
pub fn Topic.say(self, statement: Statement) -> Text {
  phrase(statement.form, @term(statement.subject).plural(), @term(statement.predicate).after_are())
}

pub fn phrase(form: Form, subject: Str, predicate: Str) -> Text {
  match form {
    :all_are => "all {subject} are {predicate}"
    :none_are => "no {subject} are {predicate}"
    :some_are => "some {subject} are {predicate}"
    :some_are_not => "some {subject} are not {predicate}"
  }
}

pub fn capitalized(text: Str) -> Text {
  initial = text.first_bytes(1)
  "{initial.upper_ascii()}{text.trim_prefix(initial)}"
}

// As in "Ada, Bo and Cy".
pub fn listed(items: [Text]) -> Text {
  if items.size < 2 { return items.join("") }
  "{items[..items.size - 1].join(", ")} and {items[items.size - 1]}"
}
