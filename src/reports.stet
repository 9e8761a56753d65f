// Finds a crash report in what a program printed as it ended, and boils it down to one line that
// names the place. That line leaves out what differs from run to run, such as addresses and the
// values in a message, since failures are compared by it.
//
// Each runtime has a reader in reports/. To add one:
// 1. Give it a module there, whose `site` takes plain lines. stacks.stet has what readers share.
// 2. Call that from `find_site`.
// 3. If its report is known by the very first words that it prints, add those to `openings`.
// 4. Give it a row in the table `Reporter` in reports.tests, which tries it on awkward screens.
import ./reports/c_library
import ./reports/escapes
import ./reports/go
import ./reports/java
import ./reports/node
import ./reports/python
import ./reports/rust
import ./reports/sanitizers

// An escape sequence that's cut short by a crash mustn't swallow the first letter of these.
const openings: List<Text> =
  Set.of(python.openings + go.openings + java.openings + c_library.openings).keys()

// Returns none if the output has no report that's known here. If it has several, the first reader
// to find one wins.
pub fn find_site(output: [u8]) -> Text? {
  text = escapes.strip(output, openings).utf8_lossy()
  lines = sanitizers.without_leaks(text.lines())
  sanitizers.site(lines)
    else python.site(lines)
    else rust.site(lines)
    else go.site(lines)
    else java.site(lines)
    else node.site(lines)
    else c_library.site(lines)
    else sanitizers.undefined_behavior_site(lines, output)
    else python.syntax_error_site(lines)
}
