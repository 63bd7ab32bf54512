// What the keys do to a lesson: its answers, its setting and its score.
import extra/tui { Frame }
import ./audit
import ./course { BuiltInNumber, built_in_count }
import ./english { Opening, Verb, Wording }
import ./keyboard { add, backspace, down, escape, keys_to_add, next, previous, rub_out, up }
import ./logic { Group }
import ./tutor { Tutor, prose, screen_after }
import ./wording { phrase }

test "switching the setting judges the answer again" {
  typed = "some knights are shy\r"
  modern = screen_after(typed, 6)
  expect modern.contains("✗") and modern.contains("0 solved") and modern.contains("no giants")
  expect prose(modern).contains("You'd be right if groups were never empty.")

  traditional = screen_after("{typed}\t", 6)
  expect traditional.contains("✓") and traditional.contains("1 solved")
  expect traditional.contains("You'd be wrong if groups could be empty.")
  expect traditional == screen_after("\t{typed}", 6)
}

test "the score follows the setting for puzzles that aren't on the screen" {
  expect screen_after("some knights are shy\r{next}", 6).contains("Puzzle 7/64, 0 solved")
  expect screen_after("some knights are shy\r{next}\t", 6).contains("Puzzle 7/64, 1 solved")
}

test "Enter moves on only from a solved puzzle" {
  expect screen_after("\r").contains("Puzzle 1/64")
  expect screen_after("all bakers are tall\r\r").contains("Puzzle 1/64")
  expect screen_after("nothing\r\r").contains("Puzzle 2/64")
}

test "each puzzle keeps its own answer, and the course goes round" {
  expect not screen_after("nothing\r{next}").contains("✓")
  expect screen_after("nothing\r{down}some{next}{previous}") == screen_after("nothing\r")
  expect screen_after(previous).contains("Puzzle 64/64")
  expect screen_after(next, 64).contains("Puzzle 1/64")
}

test "an unknown name is left to be corrected, and hides the last verdict" {
  typed = "nothing\rsome bakers are ta\r"
  screen = screen_after(typed)
  expect screen.contains("So: some bakers are ta") and screen.contains("no group called “ta”")
  expect not screen.contains("✓")
  expect screen_after("{typed}ll\r").contains("✗ It doesn't follow")
  expect screen_after("{typed}{escape}") == screen_after("nothing\r")
}

test "once unclear text is rubbed out, Enter brings the last verdict back, and then moves on" {
  typed = "nothing\rx\r{backspace}"
  expect screen_after(typed).contains("I can't read that")
  expect screen_after("{typed}\r") == screen_after("nothing\r")
  expect screen_after("{typed}\r\r").contains("Puzzle 2/64")
}

// Generated lessons are played through the keyboard, beside a plain record of what the student did.
type Move =
  | conclude(Opening, Verb, is_reversed: Bool)
  | solve
  | say_nothing
  | mistype
  | misspell(conclusion: u8, in_subject: Bool, in_predicate: Bool)
  | rub_out
  | enter
  | escape
  | switch
  | turn(Step)
  | browse(Step)
  | add(shape: BuiltInNumber)
  | give_up(after_one: Bool, Step?)

type Moves = List<Move> where it.size <= 16

const own_topic = english.labeled("cats", "pets", "fish")

data Lesson {
  number: PuzzleNumber,
  // The built-in puzzle that has the same shape as each one that was typed in.
  added: List<BuiltInNumber> = [],
  emptiness: Emptiness,
  // Every clear answer that was entered, in order.
  history: List<(PuzzleNumber, Answer)> = [],
  is_unclear: Bool = false,
  // Whether the text that was handed back has since been deleted.
  is_rubbed_out: Bool = false,
  browsed: Size = 0,
  // The misspelled names that the tutor should be remarking on.
  slips: List<(Text, Group)> = [],
}

fn Lesson.total(self) -> Int { 64 + @added.size }

fn Lesson.latest(self, number: PuzzleNumber) -> Answer? {
  @history.last_where(entry => entry.0 == number).map(entry => entry.1)
}

fn Lesson.given(self, number: PuzzleNumber) -> Given {
  shape = if number > 64 { @added[number - 65] } else { number }
  Given { premises: Puzzle(shape).premises, emptiness: @emptiness }
}

fn Lesson.has_solved(self, number: PuzzleNumber) -> Bool {
  @latest(number) is some(answer) and audit.is_right(answer, @given(number))
}

// Records the move, and returns the keys that make it.
fn Lesson.play(edit self, move: Move) -> Text {
  topic = if @number > 64 { own_topic } else { Puzzle(@number).topic }
  match move {
    :conclude(opening, verb, is_reversed) => {
      (subject, predicate): (Group, Group) = if is_reversed {
        (:right, :left)
      } else {
        (:left, :right)
      }

      wording = Wording { opening, subject, verb, predicate }
      @enter(wording.text(topic), wording.meaning().map(meant => Answer.conclusion(meant)))
    }
    :solve => {
      valid = conclusions.filter(each => audit.is_right(:conclusion(each), @given(@number)))
      weakest = valid.last() else return @enter("nothing", :nothing)
      @enter(topic.say(weakest), :conclusion(weakest))
    }
    :say_nothing => @enter("nothing", :nothing)
    :mistype => @enter("nothin", none)
    :misspell(pick, in_subject, in_predicate) => {
      meant = conclusions[pick % conclusions.size]
      var typed = List<Text>(), slips = List<(Text, Group)>()
      for (group, has_slip) in [(meant.subject, in_subject), (meant.predicate, in_predicate)] {
        name = "{topic.term(group).plural()}{if has_slip { "z" } else { "" }}"
        typed.push(name)
        if has_slip { slips.push((name, group)) }
      }

      keys = @enter(phrase(meant.form, typed[0], typed[1]), :conclusion(meant))
      @slips = slips
      keys
    }
    :rub_out => {
      @is_rubbed_out = true
      rub_out
    }
    :enter => {
      if @has_solved(@number) and not @is_unclear { @go_to(@number % @total() + 1) }
      if @is_rubbed_out { @is_unclear = false }
      "\r"
    }
    :escape => {
      @is_unclear = false
      escape
    }
    :switch => {
      @emptiness = if @emptiness is :never_empty { :may_be_empty } else { :never_empty }
      "\t"
    }
    :turn(:forward) => {
      @go_to(@number % @total() + 1)
      next
    }
    :turn(:back) => {
      @go_to(if @number == 1 { @total() } else { @number - 1 })
      previous
    }
    :browse(step) => {
      @browsed = (@browsed + if step is :forward { 1 } else { 7 }) % 8
      if step is :forward { down } else { up }
    }
    :add(shape) => {
      @added.push(shape)
      @go_to(@total())
      keys_to_add(Puzzle(shape).premises, own_topic)
    }
    :give_up(after_one, step) => {
      @is_unclear = false
      typed = "{add}{if after_one { "all A are B\r" } else { "" }}nothing\r"
      typed + if step is some(way) { @play(:turn(way)) } else { "{escape}{escape}" }
    }
  }
}

// Ctrl-U first rubs out anything that was handed back.
fn Lesson.enter(edit self, text: Str, meant: Answer?) -> Text {
  (@is_unclear, @is_rubbed_out) = (meant is none, false)
  @slips.clear()
  if meant is some(answer) {
    @history.push((@number, answer))
    @browsed = 0
  }

  "{rub_out}{text}\r"
}

fn Lesson.go_to(edit self, number: PuzzleNumber) {
  (@number, @is_unclear, @browsed) = (number, false, 0)
  @slips.clear()
}

fn Lesson.check(self, frame: Frame) {
  solved = Set.of(@history.map(entry => entry.0)).count(number => @has_solved(number))
  expect frame.text().lines()[0].contains("Puzzle {@number}/{@total()}, {solved} solved")
  if @is_unclear {
    audit.check_asks_again(frame, @given(@number))
  } else {
    audit.check(frame, @given(@number), @latest(@number), @browsed, @slips)
  }
}

fn play_lesson(number: BuiltInNumber, emptiness: Emptiness, moves: [Move]) -> App {
  var tutor = Tutor(number, emptiness), lesson = Lesson { number, emptiness }
  for move in moves {
    keys = lesson.play(move)
    lesson.check(tutor.press(keys))
  }

  tutor.app
}

test "the screen always shows the latest answer, judged under the current setting" (
  number: BuiltInNumber,
  emptiness: Emptiness,
  moves: Moves,
) {
  set_time_limit(120s)
  _ = play_lesson(number, emptiness, moves)
}

test "the whole course can be solved, and a switch judges all of it again" {
  set_time_limit(120s)
  var moves = List<Move>()
  for _ in 0..built_in_count { moves.extend([:solve, :enter]) }
  moves.extend([:switch, :switch])
  expect play_lesson(1, each(Emptiness.all), moves).solved_count() == built_in_count
}

test "every conclusion is judged as usual with a slip in each name, and all that's said is in view" {
  set_time_limit(120s)
  moves = List.filled_by(conclusions.size, pick => Move.misspell(u8(pick), true, true))
  _ = play_lesson(each(1..=built_in_count), each(Emptiness.all), moves)
}

test "adding puzzles, and giving up, leave the other answers as they were" {
  moves: List<Move> = [
    :solve,
    :add(6),
    :switch,
    :solve,
    :give_up(true, none),
    :add(2),
    :give_up(false, :back),
    :switch,
    :turn(:back),
  ]
  expect play_lesson(64, :may_be_empty, moves).solved_count() == 1
}

test "a lesson goes round the puzzles that it's given, and judges each by its own statements" {
  var app =
    App(2, :may_be_empty, [Puzzle { ..Puzzle(2), number: 1 }, Puzzle { ..Puzzle(1), number: 2 }])
  for answer in ["nothing", "", "all pirates are brave"] {
    app.draft = answer
    app.submit()
  }

  expect app.number == 1 and app.solved_count() == 2 and app.puzzle_count() == 2
}
