// Printing. A line may hold a part of a case's file or of a program's output, so each is made safe
// to show.
import printf

pub fn print(line: Str) { Console.print(printf.replace_control_chars(line)) }

pub fn print_screen(screen: Str) {
  for line in screen.trim_end().lines() { print("| {line}".trim_end()) }
}
