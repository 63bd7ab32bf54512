// Chooses a title for each ring that fits, and that can't be taken for another group's.
import unicode
import extra/tui { display_width }
import ./feedback { Paragraph }
import ./logic { Group }
import ./names { folded }
import ./rings
import ./wording { Topic }

// The key gives the names of any rings that are only numbered.
pub data Titles { by_group: List<Text>, key: List<Paragraph> }

// Part of a name, and how it's shown, with an ellipsis wherever it was cut.
data Excerpt { part: Text, title: Text }

// These are for rings that are drawn `columns` wide.
pub fn Titles.new(topic: Topic, columns: Size) -> Titles {
  var by_group = List<Text>(), key = List<Paragraph>()
  for group in Group.all {
    name = topic.term(group).plural()
    others = Group.all.filter(other => other != group).map(other => topic.term(other).plural())
    if fitted(name, others, rings.title_room(group, columns)) is some(title) {
      by_group.push(title)
    } else {
      number = "({key.size + 1})"
      by_group.push(number)
      key.push(Paragraph { lead: number, text: name })
    }
  }

  Titles { by_group, key }
}

// The whole name if there's room, or else the first excerpt that no other name contains.
fn fitted(name: Str, others: [Text], room: Int) -> Text? {
  if display_width(name) <= room { return name }
  found = try excerpts(name, room).first_where(excerpt => {
    not others.any(other => folded(other).contains(folded(excerpt.part)))
  })

  found.title
}

// From each word on, as many whole words as fit, or else as much of that word as does.
fn excerpts(name: Str, room: Int) -> List<Excerpt> {
  words = name.words().list()
  List.filled_by(words.size, start => {
    before = if start > 0 { "…" } else { "" }
    for end in reverse start + 1..words.size + 1 {
      part = words[start..end].join(" ")
      title = "{before}{part}{if end < words.size { "…" } else { "" }}"
      if display_width(title) <= room { return Excerpt { part, title } }
    }

    part = unicode.truncate(words[start], room - display_width("{before}…"), "")
    Excerpt { part, title: "{before}{part}…" }
  })
}
