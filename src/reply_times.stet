// How long each editor usually takes to answer.
import ./directory { Editor }
import ./records { Records }

const assumed_days = 42
const replies_to_learn_from = 3

// A few same-day declines mustn't get an editor chased the morning after a submission.
const shortest_learned_days = 7

pub type ReplyTimes { learned: Map<Text, Int> }

pub fn ReplyTimes.new(records: Records) -> ReplyTimes {
  var waits = Map<Text, List<Int>>()
  for _, book in records.books {
    for reply in book.replies { waits.get_or_insert(reply.editor, []).push(reply.days) }
  }

  var learned = Map<Text, Int>()
  for editor, days in waits {
    if days.size < replies_to_learn_from { continue }
    median = days.sorted()[days.size / 2]
    learned[editor] = max(median, shortest_learned_days)
  }

  ReplyTimes { learned }
}

// What the agent has written in the publishers file comes before what was learned.
pub fn ReplyTimes.usual_days(self, editor: Editor) -> Int {
  if editor.reply_days is some(stated) { return stated }
  @learned.get(editor.id) else assumed_days
}
