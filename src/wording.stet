// The text of the letters. It's made each time that a draft is shown, so that it goes to where the
// editor works now.
import time { Date }
import ./book { Book, Letter }
import ./letters { Context }

// The letter has to be a draft that's still called for.
pub fn text(id: Str, book: Book, context: Context, letter: Letter) -> Text {
  editor = context.directory.editors[letter.editor()]
  title = book.details.title
  author = book.details.author
  sent = long_date(book.submissions[editor.id].sent.on)
  (subject, body) = match letter {
    :reminder(_, _) => (
      "Following up on {title}",
      "I sent you {title}, by {author}, on {sent}. Have you had a chance to read it? I'd be glad to hear what you think.",
    )
  }

  address = editor.email.map(email => " <{email}>") else ""
  """
    --- {id}, letter #{book.drafts[letter].number} ---
    To: {editor.name}{address}
    Subject: {subject}

    Dear {editor.name},

    {body}

    Best wishes,
    {context.directory.agent}

    """
}

fn long_date(date: Date) -> Text { "{time.month_names[date.month - 1]} {date.day}, {date.year}" }
