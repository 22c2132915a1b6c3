// What the quilter is told when her plan can't be followed.

// `line` counts from 1, and is none if no one line is at fault.
pub data Mistake { line: Int?, message: Text }

pub fn Mistake.text(self) -> Text {
  if @line is some(number) { "line {number}: {@message}" } else { @message }
}
