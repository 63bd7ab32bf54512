// Chooses the picture and the words for the state of the lesson, so that the two always agree.
import ./app { App }
import ./diagram
import ./feedback { Paragraph, gap }
import ./judging { Counterexample }
import ./logic { Statement, conclusions }
import ./meaning { refutes }
import ./picture { Picture, legend, walkthrough }

pub data Scene { picture: Picture, said: List<Paragraph> }

pub fn Scene.new(app: App) -> Scene {
  claim match (app.verdict(), result.picture) {
    (none, :marks) => true
    (some(:proved(conclusion) | :missed(conclusion)), :proof(found)) =>
      diagram.proves(found, conclusion, app.given())
    (some(:refuted(example)), :cast(cast)) => refutes(cast, example.conclusion, app.given())
    (some(:nothing_follows(_)), :cast(cast)) => refutes(cast, conclusions[app.browsed], app.given())
    else => false
  }

  // No verdict comes without its remarks.
  claim if app.verdict() is not none {
    every correction in app.corrections {
      result.said.has(feedback.on_correction(correction, app.puzzle().topic))
    }
  }

  topic = app.puzzle().topic
  if app.problem is some(problem) {
    return Scene { picture: :marks, said: feedback.on_problem(problem, topic) }
  }

  verdict = app.verdict() else {
    said = feedback.question(topic) + [gap] + legend(app.given(), topic)
    return Scene { picture: :marks, said }
  }

  evidence = match verdict {
    :proved(conclusion) | :missed(conclusion) => proving(conclusion, app)
    :refuted(example) => refuting(example, "Imagine a world with nobody but:", app)
    :nothing_follows(examples) => {
      opening = "Each conclusion is false in some world. World {app.browsed + 1} of {examples.size} (↑ ↓) has nobody but:"
      refuting(examples[app.browsed], opening, app)
    }
  }

  var said: List<Paragraph> = [feedback.headline(verdict, topic)]
  said.append(app.corrections.map(correction => feedback.on_correction(correction, topic)))
  if app.is_close_call() {
    said.push(feedback.on_close_call(app.emptiness, verdict.is_right()))
  }

  Scene { picture: evidence.picture, said: said + [gap] + evidence.said }
}

fn proving(conclusion: Statement, app: App) -> Scene {
  found = diagram.proof_of(conclusion, app.given()) else panic("the rings prove whatever follows")
  Scene {
    picture: :proof(found),
    said: walkthrough(found, conclusion, app.given(), app.puzzle().topic),
  }
}

fn refuting(example: Counterexample, opening: Str, app: App) -> Scene {
  Scene {
    picture: :cast(example.cast),
    said: [Paragraph(opening)] + feedback.story(example, app.puzzle()),
  }
}
