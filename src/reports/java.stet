// Reads Java's uncaught exceptions.
import ./stacks { after, exception_name, frames_at, place_of }

const opening = "Exception "
const heading = "{opening}in thread \""

pub const openings: List<Text> = [opening]

pub fn site(lines: [Str]) -> Text? {
  (rest, below) = try after(lines, heading)
  exception = exception_name(try rest.cut_text("\" ").1)

  // An OutOfMemoryError may have no frames.
  stack = frames_at(below, is_in_java)
  is_overflow = exception == "java.lang.StackOverflowError"
  if place_of(stack, is_overflow) is some(place) { "{exception} at {place}" } else { exception }
}

fn is_in_java(place: Str) -> Bool {
  ["java.", "javax.", "jdk.", "sun."].any(name => place.starts_with(name))
}
