// Who works where today, and on what terms each publisher reads.
import time { Date }
import unicode

// A publisher's rule about how many editors may have the same book at once.
pub table Rule      | words: Str {
  no_limit          | "no limit"
  one_per_division  | "one per division"
  one_per_publisher | "one per publisher"
  exclusive_only    | "exclusive only"  // Nobody else may have it, even at another publisher.
}

// The names are spelled as they were when it was recorded, so compare them by the methods below.
pub data Post { publisher: Text, division: Text, rule: Rule }

pub fn Post.label(self) -> Text { "{@division} ({@publisher})" }

pub fn Post.shares_publisher(self, other: Post) -> Bool {
  unicode.name_key(@publisher) == unicode.name_key(other.publisher)
}

pub fn Post.shares_division(self, other: Post) -> Bool {
  @shares_publisher(other) and unicode.name_key(@division) == unicode.name_key(other.division)
}

pub fn Post.key(self) -> (Text, Text) {
  (unicode.name_key(@publisher), unicode.name_key(@division))
}

pub type Days = Int where it >= 1

pub data Editor {
  id: Text,  // This stays the same when she changes jobs.
  name: Text,
  post: Post?,  // A former editor has none.
  email: Text? = none,
  genres: List<Text> = [],
  reply_days: Days? = none,
  away_until: Date? = none,  // the last day of her leave, which may have passed
}

// Whether she's still in this division. A change to its publisher's rule isn't a change of job.
pub fn Editor.works_at(self, post: Post) -> Bool {
  @post is some(now) and now.shares_division(post)
}

// The last day of her leave, unless she's back by this day.
pub fn Editor.leave_on(self, day: Date) -> Date? {
  until = try @away_until
  if day <= until { until } else { none }
}

pub spec fn is_away(editor: Editor, day: Date) -> Bool {
  editor.away_until is some(until) and day.day_number() <= until.day_number()
}

pub data Directory {
  agent: Text,
  patience: Days,                // how long she waits after a reminder, and again after a last call
  editors: Map<Text, Editor>,    // by id, in the file's order
  rules: Map<Text, Rule>,        // by each publisher's name key, even if it has no editors left
  divisions: Set<(Text, Text)>,  // each one's `Post.key`, even if it has no editors left
}

pub data UnknownEditor { id: Text }

pub fn Directory.editor(self, id: Str) -> read Editor fails UnknownEditor {
  @editors.get(unicode.name_key(id)) else fail UnknownEditor { id }
}
