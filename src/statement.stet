// Splits a plan's text into statements, and drops its comments and notes.
import unicode
import ./mistake { Mistake }

pub type Keyword = title | size | arrangement | finished | block | fabric | pin | swap

pub data Line { number: Int, text: Text }

// A line that begins with a keyword. `line` holds what follows it. Only a block has rows.
pub data Statement { keyword: Keyword, line: Line, rows: List<Line> = [] }

pub fn Line.mistake(self, message: Str) -> Mistake { Mistake { line: @number, message } }

// A block's rows go on until a blank line or the next keyword.
pub fn read_statements(text: Str) -> List<Statement> {
  var statements = List<Statement>(), is_in_block = false
  for index, whole in text.trim_prefix("\u{feff}").lines() {
    if unicode.trim(whole).starts_with("#") { continue }
    typed = if keyword_of(whole) == :title { whole } else { before_note(whole) }
    line = Line { number: index + 1, text: unicode.words(typed).join(" ") }

    // This looks at what was typed, so that a line separator can't run two lines together.
    if unicode.trim(typed).words().any(word => word.char_list().any(is_unprintable)) {
      fail line.mistake("there's a character here that can't be printed")
    }

    (first, rest) = line.text.cut(' ')
    if keyword_of(typed) is some(keyword) {
      statements.push(Statement { keyword, line: Line { ..line, text: rest else "" } })
      is_in_block = keyword == :block
    } else if line.text.is_empty() {
      is_in_block = false
    } else if is_in_block {
      statements[statements.size - 1].rows.push(line)
    } else {
      choices = Keyword.all.map(keyword => keyword.name).join(", ")
      fail line.mistake("a line can't begin with '{first}'. Begin it with one of: {choices}")
    }
  }

  statements
}

fn keyword_of(line: Str) -> Keyword? {
  Keyword.from_name((try unicode.words(line).first()).lower_ascii())
}

// A note begins at a # that's a word by itself, and runs to the end of the line.
fn before_note(line: Str) -> Str {
  var is_after_space = false
  for (at, character) in unicode.char_indices(line) {
    if is_after_space and character == '#' {
      next = line.decode_char(at + 1)?.0 else ' '
      if next.is_space() { return line[..at] }
    }

    is_after_space = character.is_space()
  }

  line
}

// An SVG file can't hold the last two.
fn is_unprintable(character: Char) -> Bool {
  character.is_unsafe_to_print() or character is '\u{fffe}' | '\u{ffff}'
}

pub fn lines_of(statements: [Statement], keyword: Keyword) -> List<Line> {
  statements.filter(each => each.keyword == keyword).map(each => each.line)
}

pub fn at_most_one(statements: [Statement], keyword: Keyword) -> Statement? {
  found = statements.filter(each => each.keyword == keyword)
  if found is [first, second, ..] {
    fail second.line.mistake("'{keyword.name}' was already given on line {first.line.number}")
  }

  found.first()
}

pub fn exactly_one(statements: [Statement], keyword: Keyword) -> Statement {
  at_most_one(statements, keyword) else fail Mistake {
    line: none,
    message: "the plan needs a line that begins with '{keyword.name}'",
  }
}
