// What goes inside the rings, and the words that explain it.
import extra/tui { Style }
import ./course { Puzzle }
import ./diagram { Mark, Proof }
import ./feedback { Paragraph, gap }
import ./logic { Given, Region, Statement }
import ./rings { Look }
import ./wording { Topic }

// Each of these is drawn over the shading of the regions that must be empty.
pub type Picture = marks | proof(Proof) | cast(List<Region>)

const shade = "░"
const proving_shade = "▓"
const someone = "●"
const proving_someone = "★"

// There's one for each premise and each group, since any of those can make a mark.
const mark_letters = ["x", "y", "z", "v", "w"]

const bold = Style { bold: true }
const proving = Style { color: :green, bold: true }

pub fn Picture.look(self, region: Region, puzzle: Puzzle, given: Given) -> Look {
  match self {
    :proof(:all_shaded(regions)) if regions.has(region) => Look {
      fill: proving_shade,
      style: proving,
    }
    :proof(:occupied(mark)) if mark.regions.has(region) => Look {
      label: proving_someone,
      style: proving,
    }
    _ if diagram.is_shaded(region, given) => Look { fill: shade }
    :cast(people) => Look {
      label: people.find(region).map(at => puzzle.character(at)) else "",
      style: bold,
    }
    :marks | :proof(_) => Look { label: marks_label(region, given), style: bold }
  }
}

// A mark that's spread over several regions gets a letter, which ties them together.
fn marks_with_symbols(given: Given) -> List<(Mark, Text)> {
  var found = List<(Mark, Text)>(), letters_used = 0
  for mark in diagram.marks(given) {
    if mark.is_certain() {
      found.push((mark, someone))
    } else {
      found.push((mark, mark_letters[letters_used]))
      letters_used += 1
    }
  }

  found
}

// As in "●", "x?" or "xy?".
fn marks_label(region: Region, given: Given) -> Text {
  var certain = "", letters = ""
  for (mark, symbol) in marks_with_symbols(given) {
    if not mark.regions.has(region) { continue }
    if mark.is_certain() { certain = symbol } else { letters.add(symbol) }
  }

  if letters.is_empty() { certain } else { "{certain}{letters}?" }
}

pub fn legend(given: Given, topic: Topic) -> List<Paragraph> {
  var said = List<Paragraph>()
  for premise in given.statements().filter(statement => statement.form.is_universal) {
    said.push(Paragraph { lead: "{shade} ", text: "Empty, since {topic.say(premise)}." })
  }

  for (mark, symbol) in marks_with_symbols(given) {
    lead = if mark.is_certain() { "{symbol} " } else { "{symbol}?" }
    finding = if mark.is_certain() { "Occupied" } else { "At least one of these is occupied" }
    said.push(Paragraph { lead, text: "{finding}, since {cause(mark, topic)}." })
  }

  said
}

// Says how to read the conclusion from the rings.
pub fn walkthrough(
  found: Proof,
  conclusion: Statement,
  given: Given,
  topic: Topic,
) -> List<Paragraph> {
  match found {
    :all_shaded(regions) => why_nobody(regions, conclusion, given, topic)
    :occupied(mark) => why_someone(mark, conclusion, given, topic)
  }
}

fn why_nobody(
  regions: [Region],
  conclusion: Statement,
  given: Given,
  topic: Topic,
) -> List<Paragraph> {
  exception = outer_traits(regions[0], conclusion, topic)
  var said: List<Paragraph> = [
    Paragraph("Anyone who's {exception} would be in one of two regions."),
  ]
  for region in regions {
    side = if region.in_middle { "inside" } else { "outside" }
    reason = emptied_by([region], given, topic)
    text = "The one {side} the ring of {topic.middle.plural()} is empty, since {reason}."
    said.extend([gap, Paragraph { lead: proving_shade, text }])
  }

  said
}

fn why_someone(mark: Mark, conclusion: Statement, given: Given, topic: Topic) -> List<Paragraph> {
  reason = emptied_by(Region.all.filter(region => mark.source.covers(region)), given, topic)
  example = outer_traits(mark.regions[0], conclusion, topic)
  [
    Paragraph("We know that {cause(mark, topic)}. Pick one of them."),
    gap,
    Paragraph { lead: shade, text: "They can't be in the shade, since {reason}." },
    gap,
    Paragraph {
      lead: proving_someone,
      text: "Only this place is left, and anyone here is {example}.",
    },
  ]
}

// As in "a baker and not tall".
fn outer_traits(region: Region, conclusion: Statement, topic: Topic) -> Text {
  topic.describe(region, [conclusion.subject, conclusion.predicate]).join(" and ")
}

fn cause(mark: Mark, topic: Topic) -> Text {
  if not mark.is_from_setting() { return topic.say(mark.source) }
  "there must be {topic.term(mark.source.subject).plural()}"
}

// As in "all pirates are sailors and all sailors are brave".
fn emptied_by(regions: [Region], given: Given, topic: Topic) -> Text {
  diagram.reasons_for_shade(regions, given).map(premise => topic.say(premise)).join(" and ")
}
