// Chooses the picture and the words for the state of the lesson, so that the two always agree.
import ./app { App }
import ./diagram
import ./feedback { Paragraph, gap }
import ./judging { Counterexample }
import ./logic { Statement, conclusions }
import ./meaning { refutes }
import ./picture { Picture, legend, walkthrough }

pub data Scene {
  picture: Picture,
  // What's said first: the question, an objection, or a verdict and its remarks.
  message: List<Paragraph>,
  // What's said next: the legend, the question again, or the evidence.
  details: List<Paragraph>,
}

pub fn Scene.new(app: App) -> Scene {
  claim match (app.verdict(), result.picture) {
    (none, :marks) => true
    (some(:proved(conclusion) | :missed(conclusion)), :proof(found)) =>
      diagram.proves(found, conclusion, app.given())
    (some(:refuted(example)), :cast(cast)) => refutes(cast, example.conclusion, app.given())
    (some(:nothing_follows(_)), :cast(cast)) => refutes(cast, conclusions[app.browsed], app.given())
    else => false
  }

  // No verdict comes without its remarks.
  claim if app.verdict() is not none {
    every correction in app.corrections {
      result.message.has(feedback.on_correction(correction, app.puzzle().topic))
    }
  }

  topic = app.puzzle().topic
  if app.answer_error is some(error) {
    objection = feedback.on_answer_error(error, topic)
    return Scene { picture: :marks, message: [objection], details: feedback.question(topic) }
  }

  verdict = app.verdict() else {
    details = legend(app.given(), topic)
    return Scene { picture: :marks, message: feedback.question(topic), details }
  }

  (picture, details) = match verdict {
    :proved(conclusion) | :missed(conclusion) => proving(conclusion, app)
    :refuted(example) => refuting(example, "Imagine a world with nobody but:", app)
    :nothing_follows(examples) => {
      opening = "Each conclusion is false in some world. World {app.browsed + 1} of {examples.size} (↑ ↓) has nobody but:"
      refuting(examples[app.browsed], opening, app)
    }
  }

  var message: List<Paragraph> = [feedback.headline(verdict, topic)]
  message.append(app.corrections.map(correction => feedback.on_correction(correction, topic)))
  if app.is_close_call() {
    message.push(feedback.on_close_call(app.emptiness, verdict.is_right()))
  }

  Scene { picture, message, details }
}

pub fn Scene.said(self) -> List<Paragraph> { @message + [gap] + @details }

fn proving(conclusion: Statement, app: App) -> (Picture, List<Paragraph>) {
  found = diagram.proof_of(conclusion, app.given()) else panic("the rings prove whatever follows")
  (:proof(found), walkthrough(found, conclusion, app.given(), app.puzzle().topic))
}

fn refuting(example: Counterexample, opening: Str, app: App) -> (Picture, List<Paragraph>) {
  (:cast(example.cast), [Paragraph(opening)] + feedback.story(example, app.puzzle()))
}
