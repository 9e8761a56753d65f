// Decides when the program is ready for its next key, and when it has frozen.
//
// Readiness goes by hints from /proc. If they're wrong, a key is only sent early or late. A freeze
// goes by what's really left in the terminal's input.
import ./outcomes { Failure }

// How long a program that never rests is given for each key, and how long a key may take to arrive.
pub const glance = 20ms

// How long a program in line mode has to be quiet, if it isn't seen to read its terminal.
const prompt_delay = 500ms

// What's being waited for.
// - `start`: the program to set up its terminal.
// - `key`: a key to be read and dealt with.
// - `nothing`: it has nothing to read, as when the terminal keeps a key until there's a whole line.
pub type Awaited = start | key | nothing

// Whether the program sleeps between keys. One that doesn't, such as a game, isn't frozen just
// because it's busy.
pub type Habit = unknown | rests | never_rests

// One look at the program. `quiet_for` counts from its last output, or from the start of the wait
// if that's later. `has_read_enough` means as many bytes as it was sent.
pub data Look {
  waited: Duration = 0s,
  quiet_for: Duration = 0s,
  has_printed: Bool = true,
  is_line_mode: Bool = false,
  is_at_rest: Bool = true,
  is_reading_terminal: Bool = false,
  has_read_enough: Bool = true,
}

// Returns whether it's worth looking in the terminal's input, since the program seems to be asking
// for more, and may have thrown part of its key away unread.
pub fn may_have_dropped_key(look: Look) -> Bool {
  not look.has_read_enough and look.is_reading_terminal and look.quiet_for >= glance
}

pub fn is_ready(awaited: Awaited, habit: Habit, look: Look) -> Bool {
  is_done = look.is_at_rest or (habit is :never_rests and look.waited >= glance)

  // In line mode, a sleeping program may be yet to set up its screen, or be on its way out.
  is_listening = not look.is_line_mode
    or awaited is :nothing
    or look.is_reading_terminal
    or (look.has_printed and look.quiet_for >= prompt_delay)

  look.has_read_enough and is_done and is_listening
}

// What was seen over a wait that used up all of the patience.
// - `sent`: the bytes that the program had to read, and `unread`: those still in its input.
// - `has_read_some`: it was seen to read, though perhaps only keys that were sent before those.
// - `was_busy`: it was running at most of the looks.
// - `is_drawing`: it printed something in the second half of the wait.
// - `has_rested`: it was at rest at some look within the last patience.
pub data Overdue {
  sent: Size,
  unread: Size,
  has_read_some: Bool = false,
  was_busy: Bool,
  is_drawing: Bool,
  has_rested: Bool,
}

pub fn Overdue.stayed_busy(self) -> Bool { @was_busy and not @has_rested }

// Returns none if the program is slow, or busy by nature, but hasn't frozen.
pub fn freeze(habit: Habit, overdue: Overdue) -> Failure? {
  claim result is none | :spinning | :stuck

  // A program that takes its keys is never frozen while it's idle or drawing.
  claim if overdue.unread == 0 and (overdue.is_drawing or not overdue.was_busy) { result is none }

  // Nor is it frozen unless it has gone the whole patience without a rest.
  claim if overdue.unread == 0 and overdue.has_rested { result is none }

  // One that's still working through its keys isn't frozen, however many are waiting.
  claim if overdue.unread > 0 and overdue.has_read_some { result is none }

  // One that leaves a whole key unread, and reads nothing else, always is.
  claim if overdue.unread >= overdue.sent > 0 and not overdue.has_read_some { result is not none }

  if overdue.unread > 0 {
    // It's working through a long paste.
    if overdue.unread < overdue.sent or overdue.has_read_some { return none }
    return if overdue.was_busy { :spinning } else { :stuck }
  }

  if habit is :rests and overdue.stayed_busy() and not overdue.is_drawing {
    :spinning
  } else {
    none
  }
}
