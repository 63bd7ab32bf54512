// What a terminal sends for each key. Enter is written as "\r", and Tab as "\t".
import ./logic { Premises }
import ./wording { Topic }

pub const up = "\x1b[A"
pub const down = "\x1b[B"
pub const page_down = "\x1b[6~"
pub const home = "\x1b[H"
pub const f1 = "\x1bOP"
pub const backspace = "\x7f"
pub const escape = "\x1b"

// The whole program would take a plain Esc and the key after it for Alt and that key.
pub const lone_escape = "\x1b[27u"

pub const interrupt = "\x03"  // Ctrl-C
pub const next = "\x0e"       // Ctrl-N
pub const add = "\x0f"        // Ctrl-O
pub const previous = "\x10"   // Ctrl-P
pub const quit = "\x11"       // Ctrl-Q
pub const rub_out = "\x15"    // Ctrl-U

pub fn paste(text: Str) -> Text { "\x1b[200~{text}\x1b[201~" }

// The keys that type in a puzzle.
pub fn keys_to_add(premises: Premises, topic: Topic) -> Text {
  "{add}{topic.say(premises.first)}\r{topic.say(premises.second)}\r"
}
