// The page that explains the tutor.
import ./feedback { Paragraph, gap }

pub const page = [
  Paragraph(
    "Type what must be true of the two groups that are each mentioned once, using all, some, no and not. If no such statement has to be true, type “nothing”."
  ),
  Paragraph("“Some” means at least one, and perhaps all."),
  gap,
  Paragraph(
    "The top left corner says whether groups may be empty. If they may, then “all giants are shy” is true when there are no giants, so it doesn't tell you that some giants are shy. If they're never empty, all three groups have members."
  ),
  gap,
  entry("░ ▓", "Nobody can be here. A proof rests on the darker regions."),
  entry("● ★", "Someone must be here. A proof rests on the star."),
  entry("x?", "Someone is in at least one of the regions with this letter."),
  entry("blank", "There may or may not be anyone here."),
  gap,
  entry("Enter", "Check your answer, or move on once it's right."),
  entry("Esc", "Clear what you've typed, or close this page."),
  entry("Ctrl-O", "Type in two statements of your own, as a new puzzle."),
  entry("↑ ↓", "When nothing follows, see the world against each conclusion."),
  entry("PgUp PgDn", "Scroll, on a small screen."),
]

fn entry(symbol: Str, meaning: Str) -> Paragraph {
  Paragraph { lead: symbol.pad_end(10), text: meaning }
}
