// Reduces a screen to its layout: where each row has blocks of text, roughly how wide they are and
// how they're styled. The words are left out, or each typed letter and each tick of a clock would
// be a new screen.
import fnv
import extra/tui

// One block of text, an empty row or the cursor's rough position. A screen is unfamiliar if it has
// a shape that no earlier one had. Comparing whole screens, or even whole rows, would count each
// mix of familiar parts as new, and a pager that highlights matches makes thousands of those.
pub type Shape = distinct u64

pub fn shapes(screen: tui.Frame) -> List<Shape> {
  var found = List<Shape>()
  for row, runs in screen.runs() {
    for block in blocks(runs) { found.push(shape("{row}:{block}")) }
  }

  if screen.cursor is some((column, row)) { found.push(shape("cursor {row} {scale(column)}")) }
  found
}

fn shape(description: Str) -> Shape { Shape(fnv.hash_64(description)) }

// Returns the number of bits in a count, so that 5 and 6 are alike but 5 and 20 aren't.
fn scale(count: Int) -> Int {
  var bits = 0, rest = count
  while rest > 0 {
    bits += 1
    rest /= 2
  }

  bits
}

// Describes a row's blocks, which end at a change of style or a gap of two spaces.
fn blocks(runs: [tui.Run]) -> List<Text> {
  var described = List<Text>(), column = 0
  for run in runs {
    style = style_name(run.style)
    for block in run.text.split_text("  ") {
      text = block.trim()
      if not text.is_empty() {
        described.push("{scale(column)} {scale(text.char_count())} {has_border(text)} {style}")
      }

      column += block.char_count() + 2
    }

    column -= 2
  }

  if described.is_empty() { ["empty"] } else { described }
}

// Returns whether the text has box-drawing or block characters.
fn has_border(text: Str) -> Bool { text.chars.any(c => 0x2500 <= Int(c) <= 0x259f) }

fn style_name(style: tui.Style) -> Text {
  if style == tui.Style {} { return "plain" }
  colors = "{color_name(style.color)} on {color_name(style.background)}"
  "{colors} {style.bold} {style.dim} {style.underline} {style.reverse}"
}

// All true colors are alike, since a fade goes through hundreds.
fn color_name(color: tui.Color) -> Text {
  if color is :rgb(..) { "rgb" } else { "{color}" }
}
