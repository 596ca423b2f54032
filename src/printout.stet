// What a command has to say. It's printed afterward, even if the command fails, so that a reader
// that's slow or gone can't hold the lock or stop the moves halfway.
import printf
import ./plan { Step }

pub type Printout {
  // The changes that the command has made to the fleet. They're listed before the other lines.
  pub done: List<Step> = [],
  lines: Text = "",
}

pub fn Printout.new() -> Printout { Printout {} }

pub fn Printout.add_line(edit self, line: Str) { add_escaped(edit @lines, line) }

pub fn Printout.text(self) -> Text {
  var text = ""
  for step in @done { add_escaped(edit text, "{step}") }
  text + @lines
}

// A path may have a name in it that anyone chose, so control characters are escaped.
fn add_escaped(edit text: Text, line: Str) { text.add("{printf.replace_control_chars(line)}\n") }

test "the changes come first, and no name can break a line" {
  var printout = Printout.new()
  printout.add_line("frozen a\nb")
  printout.done.push(:remove_if_empty("c\nd"))
  expect printout.text().lines().map(line => line.cut(' ').0) == ["remove", "frozen"]
}
