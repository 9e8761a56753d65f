import extra/tui
import ./helpers { typed }
import ./outcomes { Crash }

const trials = Trials { repeats: 3, jobs: 2 }
const segfault = Failure.signal(Crash { number: 11 })

fn crash_if(condition: Bool) -> Outcome {
  if condition { :failed(segfault) } else { :survived }
}

fn shrunk(original: [Key], crashes: concurrent fn([Key]) -> Bool) -> Text {
  result = shrink(original, segfault, trials, sequence => crash_if(crashes(sequence)))
  expect result.status == :shrunk
  keys.describe(result.keys)
}

// Returns all that was typed or pasted.
fn text_of(sequence: [Key]) -> Text {
  sequence
    .map(key => match key {
      :char(c) => "{c}"
      :paste(text) => text
      else => ""
    })
    .join("")
}

test "only the keys that matter are left" (before: List<Key>, between: List<Key>) {
  original = before + [:special(:f5)] + between + [:ctrl('w')]
  expect shrunk(original, sequence => sequence.has(:special(:f5)) and sequence.last() == :ctrl('w'))
    == "F5 Ctrl+w"
}

test "keys that cancel each other go together" {
  original: List<Key> = [:special(:down), :special(:down), :special(:up), :special(:enter)]
  expect shrunk(original, sequence => {
    row = sequence.count(key => key == :special(:down))
      - sequence.count(key => key == :special(:up))
    row == 1 and sequence.last() == :special(:enter)
  }) == "Down Enter"
}

test "typing and pastes are simplified" {
  expect shrunk(typed("Hello, world"), sequence => sequence.size >= 3) == "a×3"
  expect shrunk([:paste("one%ntwo")], sequence => text_of(sequence).contains("%n")) == "% n"
  expect shrunk([:paste("x語z".repeat(1666))], sequence => text_of(sequence).char_count() > 1000)
    == `Paste("a"×1001)`
}

test "text that only matters for its length ends up as one paste" {
  original = typed("hello") + [:paste("0123456789"), :special(:up), :paste("0123456789")]
  expect shrunk(original, sequence => text_of(sequence).size >= 23) == `Paste("a"×23)`
}

test "a shorter sequence that fails in another way isn't accepted" {
  result = shrink(typed("xyz"), segfault, trials, sequence => {
    if sequence.has(:char('y')) { :failed(segfault) } else { :failed(:stuck) }
  })

  expect result == Shrunk { keys: typed("y"), status: :shrunk }
}

shared port Counter = Count { next }

type Count { calls: Int = 0 }

fn Count.next(edit self) -> Int {
  @calls += 1
  @calls
}

test "a shorter sequence that fails two times in three isn't accepted" with Counter = Count {} {
  passing_run = each(0..3)
  expect shrunk(typed("-x-y-"), sequence => {
    is_lucky = Counter.next() % 3 != passing_run
    sequence.has(:char('y')) and (sequence.has(:char('x')) or is_lucky)
  }) == "x y"
}

test "a failure that doesn't repeat is left as it was" with Counter = Count {} {
  expect shrink(typed("xy"), segfault, trials, _ => crash_if(Counter.next() != 2))
    == Shrunk { keys: typed("xy"), status: :unrepeatable }
}

test "an interruption keeps the best sequence so far" {
  result = shrink(typed("abcd"), segfault, trials, sequence => {
    if sequence.size == 1 { :interrupted } else { crash_if(sequence.has(:char('d'))) }
  })

  expect result.status == :unfinished and result.keys.has(:char('d'))
}

// A shrinker that worked on bytes would be tempted by half of a key here.
test "whatever is tried reaches the program as whole keys" (others: List<Key>) {
  var screen = tui.Pane.new(80, 24, 0)
  _ = screen.push("\u{1b}[?2004h")
  _ = shrunk(others + [:special(:f5)], sequence => {
    for key in sequence {
      if key is :special(_) | :paste(_) { expect is_one_event(key.encode(screen)) }
    }

    sequence.any(key => key.encode(screen).starts_with("\u{1b}[1"))
  })
}

fn is_one_event(bytes: [u8]) -> Bool {
  var parser = tui.InputParser.new(1 << 20)
  parser.push(bytes)
  parser.flush()
  parser.next() is some(:key(..) | :paste(_)) and parser.next() is none
}
