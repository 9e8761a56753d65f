// What the command line changes in how a saved case is run.
import ./launch { Launch }
import ./moves { Move }
import ./outcomes { Failure, Outcome }
import ./variables

pub data Overrides { program: Text? = none, move: Move? = none }

// Returns the launch that a replay or a check runs a case with, or fails if that's refused. Its
// files are left for the caller to load, since a replay lists the keys first.
pub fn Overrides.prepare(self, saved: Launch) -> Launch {
  claim if succeeds and @move is none { result.env == saved.env }

  launch = @apply(saved)
  variables.check(launch.given_variables())
  launch
}

fn Overrides.apply(self, saved: Launch) -> Launch {
  claim if @move is none { result.env == saved.env }

  // A move loses no variable and adds none.
  claim every name: Text {
    result.given_variables().has(name) == saved.given_variables().has(name)
  }

  var launch = if @move is some(move) { move.launch(saved) } else { saved }
  if @program is some(program) { launch.program = program }
  launch
}

// Returns a run's outcome, with the case's own failure in place of one that has only moved.
pub fn Overrides.as_saved(self, outcome: Outcome, saved: Failure) -> Outcome {
  // A move never hides a failure, or makes one up.
  claim result == outcome or (outcome is :failed(_) and result == :failed(saved))

  if @move is some(move) and outcome is :failed(found) and move.is_same_kind(saved, found) {
    :failed(saved)
  } else {
    outcome
  }
}
