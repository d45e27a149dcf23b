// A script of edits, one on each line:
//
//   put KEY VALUE   The value is the rest of the line, and may be empty.
//   delete KEY
//   commit          The end of the script commits too.
//
// Keys and values are escaped as in escapes.stet. Blank lines, and those that start with #, are
// skipped.
import ./escapes { unescape }
import ./layouts { Layout }
import ./tree { BadRecord }

pub type Edit = put(key: List<u8>, value: List<u8>) | delete(key: List<u8>) | commit

pub type Problem = not_an_edit | bad_escape | cut_short | bad_record(BadRecord)

pub data BadLine { number: Int, problem: Problem }

// Passes each edit on, but only once the whole script is known to be good for this layout. It's
// parsed twice so that the edits needn't all be in memory.
pub fn each_edit<E>(script: [u8], layout: Layout, apply: fn(Edit) fails E) {
  parse(script, layout, _ => {})
  parse(script, layout, apply)
}

fn parse<E>(script: [u8], layout: Layout, apply: fn(Edit) fails E) {
  var rest = script, number = 0, has_committed = true
  while not rest.is_empty() {
    number += 1

    // If the script's writer died, its last value may be only part of one.
    (whole_line, some(after)) = rest.cut('\n') else fail BadLine { number, problem: :cut_short }
    rest = after
    line = whole_line.strip_suffix("\r") else whole_line
    if line.trim().is_empty() or line.starts_with("#") { continue }

    step = parse_line(line, layout) catch problem { fail BadLine { number, problem } }
    has_committed = step is :commit
    apply(step)
  }

  if not has_committed { apply(:commit) }
}

fn parse_line(line: [u8], layout: Layout) -> Edit {
  if line == "commit".bytes { return :commit }

  if line.strip_prefix("delete ") is some(key) and not key.is_empty() and not key.has(' ') {
    return :delete(unescaped(key))
  }

  operands = line.strip_prefix("put ") else fail Problem.not_an_edit
  (key_text, value_text) = operands.cut(' ')
  (key, value) = (unescaped(key_text), unescaped(value_text else []))
  tree.check_record(key, value, layout) catch reason { fail Problem.bad_record(reason) }
  :put(key, value)
}

fn unescaped(text: [u8]) -> List<u8> { unescape(text) else fail Problem.bad_escape }
