// The text of the letters. It's made each time that a draft is shown, so that it goes to where the
// editor works now.
import time { Date }
import ./book { Book, Letter }
import ./history { sale_stands }
import ./letters { Context, is_called_for }

const reminder = "Have you had a chance to read it? I'd be glad to hear what you think."

const last_call =
  "If you're still considering it, please let me know. Otherwise I'll assume that it isn't for you."

const sale =
  "I'm writing to let you know that we have accepted an offer for it. Thank you for your time."

// The letter has to be a draft that's still called for.
pub fn text(id: Str, book: Book, context: Context, letter: Letter) -> Text {
  editor = context.directory.editors[letter.editor()]
  title = book.details.title
  sent = long_date(book.submissions[editor.id].sent.on)
  opening = "I sent you {title}, by {book.details.author}, on {sent}."
  subject = match letter {
    :reminder(_, _) => "Following up on {title}"
    :last_call(_, _) => "Still considering {title}?"
    :notice(_, _) => "An offer for {title}"
  }

  address = editor.email.map(email => " <{email}>") else ""
  """
    --- {id}, letter #{book.drafts[letter].number} ---
    To: {editor.name}{address}
    Subject: {subject}

    Dear {editor.name},

    {opening} {news(book, context, letter)}

    Best wishes,
    {context.directory.agent}

    """
}

// All that a letter says between its opening sentence and its signature.
fn news(book: Book, context: Context, letter: Letter) -> Text {
  // Any letter about a sold book says so and asks for nothing. No other letter has that wording.
  claim if is_called_for(book, context, letter) { (result == sale) == sale_stands(book.entries) }

  match letter {
    :reminder(_, _) => reminder
    :last_call(_, _) => last_call
    :notice(_, offer) => notice(book, offer, context.today)
  }
}

// It doesn't say who made the offer, or on what terms.
fn notice(book: Book, number: Int, today: Date) -> Text {
  if book.is_sold() { return sale }

  submission = book.submissions.values().first_where(other => other.offer?.number == number)
    else panic("a notice is only called for while its offer stands")
  when = if submission.offer?.answer_by is some(deadline) and today <= deadline {
    "by {long_date(deadline)}"
  } else {
    "as soon as you can"
  }

  "We have now received an offer for it. If you're interested, please let me know {when}."
}

fn long_date(date: Date) -> Text { "{time.month_names[date.month - 1]} {date.day}, {date.year}" }
