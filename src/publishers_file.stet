// Reads the file of publishers that the agent keeps by hand. Each line is `key: value`, and belongs
// to the nearest publisher, division or editor above it. Indentation is only for the eye.
import time { Date }
import unicode
import ./directory { Days, Directory, Editor, Post, Rule }

const default_patience = 21

pub data Mistake { line: Int, message: Text }

type Line { number: Int, key: Text, value: Text }

fn Line.mistake(self, message: Str) -> Mistake { Mistake { line: @number, message } }

// What the editors on the coming lines belong to.
type Section =
  | top
  | unruled(Line)  // a publisher whose rule has to come next
  | publisher(name: Text, rule: Rule)
  | division(Post)
  | former

type Parser {
  agent: Text? = none,
  patience: Days? = none,
  section: Section = :top,
  headings: Set<(Text, Text)> = Set(),
  editors: Map<Text, Editor> = Map(),
  names: Set<Text> = Set(),
  rules: Map<Text, Rule> = Map(),
  divisions: Set<(Text, Text)> = Set(),
}
  claim every id, editor in @editors { editor.id == id }

pub fn parse(text: Str) -> Directory {
  // The rules look an editor up both ways, so they'd miss her if her key weren't her id.
  claim if succeeds {
    every id, editor in result.editors { editor.id == id }
  }

  lines = split_lines(text)
  var parser = Parser {}, at = 0
  while at < lines.size {
    var end = at + 1
    if lines[at].key == "editor" {
      while end < lines.size and is_editor_detail(lines[end]) { end += 1 }
      parser.add_editor(lines[at], lines[at + 1..end])
    } else {
      parser.add_heading(lines[at])
    }

    at = end
  }

  parser.require_rule()
  agent = parser.agent
    else fail Mistake { line: 1, message: "add `agent: YOUR NAME`, which signs the letters" }
  Directory {
    agent,
    patience: parser.patience else default_patience,
    editors: parser.editors,
    rules: parser.rules,
    divisions: parser.divisions,
  }
}

fn split_lines(text: Str) -> List<Line> {
  var lines = List<Line>()
  for index, written in text.trim_prefix("\u{feff}").lines() {
    content = unicode.trim(written)
    if content.is_empty() or content.starts_with("#") { continue }
    (key, value) = content.cut(':')
    line = Line {
      number: index + 1,
      key: unicode.name_key(key),
      value: unicode.trim(value else ""),
    }

    if line.value.is_empty() and line.key != "former editors" {
      fail line.mistake("expected a line such as `division: Tern Books`")
    }

    lines.push(line)
  }

  lines
}

fn is_editor_detail(line: Line) -> Bool {
  line.key is "name" | "email" | "wants" | "replies in" | "away until"
}

fn Parser.require_rule(self) {
  if @section is :unruled(line) { fail line.mistake("{line.value} needs a `rule:` line next") }
}

fn Parser.add_heading(edit self, line: Line) {
  if line.key != "rule" { @require_rule() }
  match line.key {
    "agent" => {
      if @agent is not none { fail line.mistake("the agent is named twice") }
      @agent = line.value
    }
    "patience" => {
      if @patience is not none { fail line.mistake("the patience is given twice") }
      @patience = parse_time(line)
    }
    "publisher" => {
      @add_unique_heading("", line)
      @section = :unruled(line)
    }
    "rule" => {
      :unruled(publisher) = @section else fail line.mistake("a rule goes right below its publisher")
      rule = parse_rule(line)
      @rules[unicode.name_key(publisher.value)] = rule
      @section = :publisher(name: publisher.value, rule)
    }
    "division" => {
      post = match @section {
        :publisher(name, rule) => Post { publisher: name, division: line.value, rule }
        :division(previous) => Post { ..previous, division: line.value }
        else => fail line.mistake("a division goes below a publisher")
      }

      @add_unique_heading(post.publisher, line)
      @divisions.add(post.key())
      @section = :division(post)
    }
    "former editors" => {
      if not line.value.is_empty() { fail line.mistake("list former editors on the lines below") }
      @section = :former
    }
    else => {
      if is_editor_detail(line) { fail line.mistake("`{line.key}:` goes below an editor") }
      fail line.mistake("`{line.key}:` isn't a known kind of line")
    }
  }
}

// A publisher or a division under two spellings would count as two, and so escape its rule.
fn Parser.add_unique_heading(edit self, parent: Str, line: Line) {
  if not @headings.add((parent, unicode.name_key(line.value))) {
    fail line.mistake("{line.value} is listed twice")
  }
}

fn Parser.add_editor(edit self, heading: Line, details: [Line]) {
  @require_rule()
  post: Post? = match @section {
    :division(post) => post
    :former => none
    else => fail heading.mistake("an editor goes below a division, or below `former editors:`")
  }

  editor = parse_editor(heading, details, post)

  // One person under two ids could be sent a book that she has declined.
  if @editors.has(editor.id) or not @names.add(unicode.name_key(editor.name)) {
    fail heading.mistake(
      "{editor.name} ({editor.id}) repeats an id or a name. Move an editor who has changed jobs, "
        + "and tell namesakes apart by an initial"
    )
  }

  @editors[editor.id] = editor
}

fn parse_editor(heading: Line, details: [Line], post: Post?) -> Editor {
  var given = Map<Text, Line>()
  for line in details {
    if given.has(line.key) {
      fail line.mistake("{heading.value} has two `{line.key}:` lines")
    }

    given[line.key] = line
  }

  name = given.get("name") else fail heading.mistake("{heading.value} needs a `name:` line")
  var editor = Editor { id: unicode.name_key(heading.value), name: name.value, post }
  if given.get("email") is some(line) { editor.email = line.value }
  if given.get("wants") is some(line) { editor.genres = parse_genres(line.value) }
  if given.get("replies in") is some(line) { editor.reply_days = parse_time(line) }
  if given.get("away until") is some(line) { editor.away_until = parse_date(line) }
  editor
}

fn parse_rule(line: Line) -> Rule {
  words = unicode.name_key(line.value)
  Rule.all.first_where(rule => rule.words == words)
    else fail line.mistake("a rule is one of: {Rule.all.map(rule => rule.words).join(", ")}")
}

// Reads a list such as "Crime, literary".
pub fn parse_genres(text: Str) -> List<Text> {
  text.split(',').map(genre => unicode.name_key(genre)).filter(genre => not genre.is_empty())
}

fn parse_date(line: Line) -> Date {
  Date.parse(line.value) else fail line.mistake("expected a date such as `2026-08-01`")
}

fn parse_time(line: Line) -> Days {
  parse_days(line.value) else fail line.mistake("expected a time such as `10 days` or `6 weeks`")
}

fn parse_days(text: Str) -> Days? {
  [digits, unit] = text.words().list() else return none
  count = try digits.to_int()
  match unit.lower_ascii() {
    "day" | "days" => Days.of(count)
    "week" | "weeks" => Days.of(try count.checked_mul(7))
    else => none
  }
}
