// A slow model of the rules, written from SPEC.md and NOTES.md. It keeps only each book's history,
// and reads that again for every answer. Days are numbered as in `fixtures.day`.
import time
import ./directory { Rule }
import ./fixtures { day }

// The genres that an editor wants, or that a book is in.
pub table Taste | genres: Str {
  open          | ","
  crime         | "crime"
  poetry        | "Poetry"
  both          | "poetry,Crime"
}

pub table Person | stated_days: Int | wants: Taste {
  ann            | 5                | :open
  ben            | 10               | :crime
  cleo           | 20               | :poetry
  dev            | 10               | :both
  eva            | 5                | :open
}

pub table House | first_rule: Rule {
  harbor        | :one_per_division
  north         | :one_per_publisher
  quill         | :no_limit
  solo          | :exclusive_only
}

pub table Desk | house: House {
  tern         | :harbor
  gull         | :harbor
  aurora       | :north
  polar        | :north
  quill        | :quill
  solo         | :solo
}

// A desk, with its names and its publisher's rule as they were at some time. The rules go by the
// names, since the program can't know which desk they stand for.
pub data Seat { desk: Desk, publisher: Text, division: Text, rule: Rule }

fn Seat.place(self) -> (Text, Text) { (@publisher, @division) }

// What an entry can say about one editor.
pub type Move =
  | submit(Seat)
  | decline
  | invite
  | offer(answer_by: Int?)
  | accept
  | withdraw
  | promise(until: Int)
  | extend(until: Int)
  | follow(Seat)

pub type Kind = reminder | last_call | notice

// Its cause is the number of an offer if it's a notice, and otherwise of a submission or extension.
pub data Note { to: Person, kind: Kind, cause: Int }

pub type Act = about(Person, Move) | revise | draft(Note) | send(number: Int) | struck

pub data Fact { on: Int, act: Act, was: Act? = none }  // `was` is what has been struck out.

pub table Title | words: Str {
  salt          | "Salt"
  moss          | "Moss"
}

pub data Manuscript {
  title: Title,
  genres: Taste = :open,
  round_size: Int = 3,
  facts: List<Fact> = [],
}

pub type Stage = unseen | reading | offered | bought | declined | invited | withdrawn

// What a history says of one editor. Her submission, extension, offer and sale are the numbers of
// entries.
pub data File {
  stage: Stage = :unseen,
  submission: Int = 0,
  sent_to: Seat = Seat { desk: :tern, publisher: "", division: "", rule: :no_limit },
  sent_on: Int = 0,
  said_no: Bool = false,
  latest: Int = 0,  // the day of her latest entry that isn't a `follow`
  invited_on: Int = 0,
  has_revision: Bool = false,
  exclusive_until: Int = 0,
  extension: Int = 0,
  has_until: Int = 0,
  offer: Int = 0,
  sale: Int = 0,
}

pub fn Manuscript.file(self, person: Person) -> File {
  var file = File {}
  for at, fact in @facts {
    :about(who, move) = fact.act else continue
    if who != person { continue }
    if move is not :follow(_) { file.latest = fact.on }
    match move {
      :submit(seat) => file = File {
        ..file,
        stage: :reading,
        submission: at + 1,
        sent_to: seat,
        sent_on: fact.on,
        extension: 0,
        has_until: 0,
      }
      :decline => file = File { ..file, stage: :declined, said_no: true, exclusive_until: 0 }
      :invite => file = File {
        ..file,
        stage: :invited,
        said_no: false,
        invited_on: fact.on,
        has_revision: @is_revised_after(at),
      }
      :offer(_) => file = File { ..file, stage: :offered, offer: at + 1 }
      :accept => file = File { ..file, stage: :bought, sale: at + 1 }
      :withdraw => file = File { ..file, stage: :withdrawn, exclusive_until: 0 }
      :promise(until) => file.exclusive_until = until
      :extend(until) => file = File { ..file, extension: at + 1, has_until: until }
      :follow(seat) => if seat.publisher == file.sent_to.publisher {
        file.sent_to = Seat { ..seat, rule: file.sent_to.rule }
      } else {
        file.sent_to = seat
      }
    }
  }

  file
}

fn Manuscript.is_revised_after(self, invitation: Int) -> Bool {
  for at, fact in @facts {
    if fact.act == :revise and (fact.on, at) > (@facts[invitation].on, invitation) { return true }
  }

  false
}

// The editors who have been sent it, in the order in which they first were.
fn Manuscript.files(self) -> Map<Person, File> {
  var files = Map<Person, File>()
  for fact in @facts {
    if fact.act is :about(person, _) and not files.has(person) { files[person] = @file(person) }
  }

  files
}

fn File.has_it(self) -> Bool { @stage is :reading | :offered | :bought }

// The entry that her chase starts from.
fn File.start(self) -> Int { max(@submission, @extension) }

fn File.can_take(self, move: Move) -> Bool {
  match move {
    :submit(_) => not @said_no and not @has_it()
    :decline => @stage is not :unseen | :declined
    :invite => @stage is not :unseen | :invited
    :offer(_) => @stage is not :unseen | :offered | :bought
    :accept => @stage == :offered
    :withdraw => @has_it() or @stage == :invited
    :promise(until) => (@has_it() or @stage == :invited) and until >= @sent_on
    :follow(_) | :extend(_) => @stage == :reading
  }
}

fn Manuscript.can_take(self, fact: Fact) -> Bool {
  match fact.act {
    :about(_, :extend(until)) if until < fact.on => false
    :about(person, move) => @file(person).can_take(move) and fact.on >= @file(person).latest
    :send(number) => @facts.get(number - 1)?.act is some(:draft(note))
      and not @is_sent(number)
      and fact.on >= @facts[note.cause - 1].on
    :revise | :draft(_) | :struck => true
  }
}

// Returns it with one more entry, or none if that doesn't fit.
pub fn Manuscript.plus(self, fact: Fact) -> Manuscript? {
  if @can_take(fact) { Manuscript { ..self, facts: @facts + [fact] } } else { none }
}

// Returns it with one entry struck out, or none if that isn't allowed.
pub fn Manuscript.without(self, number: Int) -> Manuscript? {
  if (try @facts.get(number - 1)).act is :draft(_) | :struck { return none }
  var rest = Manuscript { ..self, facts: [] }
  for at, fact in @facts {
    rest = try rest.plus(
      if at == number - 1 { Fact { ..fact, act: :struck, was: fact.act } } else { fact }
    )
  }

  rest
}

fn Manuscript.is_sent(self, number: Int) -> Bool { @facts.any(fact => fact.act == :send(number)) }

pub fn Manuscript.number_of(self, note: Note) -> Int? {
  (try @facts.find_where(fact => fact.act == :draft(note))) + 1
}

// Whether a letter's submission had been answered or withdrawn by the entry with this number. One
// that's struck out leaves its letters to the next, unless she answers once they've gone out.
fn Manuscript.is_spent(self, note: Note, sent: Int, start: Int) -> Bool {
  if note.cause >= start { return false }
  since = @facts[note.cause..start - 1]
  next = since.find_where(fact => fact.act is :about(who, :submit(_)) and who == note.to)
  answers = since.filter(fact => fact.is_answer_of(note.to))
  if @facts[note.cause - 1].was is not some(:about(_, :submit(_))) { return not answers.is_empty() }
  answers.any(answer => answer.on >= sent)
    or (next is some(at) and since[at..].any(fact => fact.is_answer_of(note.to)))
}

fn Fact.is_answer_of(self, person: Person) -> Bool {
  @act is :about(who, :decline | :invite | :offer(_) | :withdraw) and who == person
}

// The days on which she was sent such letters, of those that count in the chase that starts from
// the entry with this number.
fn Manuscript.days_sent(self, kind: Kind, person: Person, start: Int) -> List<Int> {
  first = @facts[start - 1]
  after = if first.act is :about(_, :extend(until)) { until } else { first.on }
  var days = List<Int>()
  for at, fact in @facts {
    :draft(note) = fact.act else continue
    if note.kind != kind or note.to != person or fact.on <= after { continue }
    sent = @facts.first_where(other => other.act == :send(at + 1))?.on else continue
    if @is_spent(note, sent, start) { continue }
    is_before_extension = at + 1 < start and first.act is :about(_, :extend(_))
    if sent > after or not is_before_extension { days.push(sent) }
  }

  days
}

// Whether `sent` refuses this day for a last call, since its reminder went out later. A history
// may still come to say so, once the reminder's date is corrected.
pub fn Manuscript.is_before_reminder(self, number: Int, on: Int) -> Bool {
  some(:draft(note)) = @facts.get(number - 1)?.act else return false
  var then = self
  for edit fact in then.facts[number..] {
    if fact.act is :draft(_) { fact.act = :struck }
  }

  note.kind == :last_call and then.days_sent(:reminder, note.to, note.cause).any(sent => sent > on)
}

pub fn Manuscript.is_sold(self) -> Bool { @files().any((_, file) => file.stage == :bought) }

pub fn Manuscript.has_entry_after(self, on: Int) -> Bool {
  @facts.any(fact => fact.on > on and fact.act != :struck)
}

// Whether a run of all books only names it.
pub fn Manuscript.is_done(self) -> Bool {
  stages = @files().values().map(file => file.stage)
  (stages.has(:bought) or @round_size == 0)
    and not stages.has(:reading)
    and not stages.has(:offered)
}

// How many days she took over each submission that she answered before it was withdrawn.
fn Manuscript.waits(self, person: Person) -> List<Int> {
  var waits = List<Int>(), since: Int? = none
  for fact in @facts {
    :about(who, move) = fact.act else continue
    if who != person or move is :promise(_) | :extend(_) | :follow(_) { continue }
    if since is some(sent) and move != :withdraw { waits.push(fact.on - sent) }
    since = if move is :submit(_) { fact.on } else { none }
  }

  waits
}

// All that the rules depend on.
pub data Trade {
  books: Map<Title, Manuscript> = Map.of(Title.all, title => (title, Manuscript { title })),
  stated: Map<Person, Int> = Map.of(Person.all, person => (person, person.stated_days)),
  away_until: Map<Person, Int> = Map(),
  desks: Map<Person, Desk?>,
  rules: Map<House, Rule> = Map.of(House.all, house => (house, house.first_rule)),
  house_names: Map<House, Text> = Map.of(House.all, house => (house, "{house.name}")),
  desk_names: Map<Desk, Text> = Map.of(Desk.all, desk => (desk, "{desk.name}")),
  patience: Int? = 4,
  today: Int = 20,
  uses_capitals: Bool = false,  // for the file's publishers and divisions, which no rule minds
}

fn Trade.seat_at(self, desk: Desk) -> Seat {
  Seat {
    desk,
    publisher: @house_names[desk.house],
    division: @desk_names[desk],
    rule: @rules[desk.house],
  }
}

fn Trade.lists(self, seat: Seat) -> Bool {
  Desk.all.any(desk => @seat_at(desk).place() == seat.place())
}

pub fn Trade.seat(self, person: Person) -> Seat? { @seat_at(try @desks[person]) }

pub fn Trade.is_away(self, person: Person) -> Bool {
  @away_until.get(person) is some(last) and @today <= last
}

// The editors as the publishers file lists them, which is by desk.
pub fn Trade.in_order(self) -> List<Person> {
  Person.all.sorted_by(person => @desks[person].map(desk => Int(desk)) else Desk.all.size)
}

pub fn Trade.publishers_text(self) -> Text {
  var text = "agent: M\n"
  if @patience is some(days) { text += "patience: {days} days\n" }
  for house, rule in @rules {
    text += "publisher: {@spelled(@house_names[house])}\nrule: {rule.words}\n"
    for desk in Desk.all.filter(desk => desk.house == house) {
      text += "division: {@spelled(@desk_names[desk])}\n{@editors_text(desk)}"
    }
  }

  "{text}former editors:\n{@editors_text(none)}"
}

fn Trade.spelled(self, name: Str) -> Text {
  if @uses_capitals { name.upper_ascii() } else { name }
}

fn Trade.editors_text(self, desk: Desk?) -> Text {
  var text = ""
  for person in Person.all.filter(person => @desks[person] == desk) {
    text += "editor: {person.name}\nname: {person.name}\n"
    if @stated.get(person) is some(days) { text += "replies in: {days} days\n" }
    if @away_until.get(person) is some(last) { text += "away until: {day(last)}\n" }
    if person.wants != :open { text += "wants: {person.wants.genres}\n" }
  }

  text
}

fn can_both_read(a: Seat, b: Seat) -> Bool {
  rules = [a.rule, b.rule]
  not (rules.has(:exclusive_only)
    or (rules.has(:one_per_publisher) and a.publisher == b.publisher)
    or (rules.has(:one_per_division) and a.place() == b.place()))
}

// Where a book was sent, under the rule of that time and under today's.
fn Trade.under_both_rules(self, sent_to: Seat) -> List<Seat> {
  var seats: List<Seat> = [sent_to]
  for house, name in @house_names {
    if name == sent_to.publisher { seats.push(Seat { ..sent_to, rule: @rules[house] }) }
  }

  seats
}

// Whether another editor keeps the book from this seat, by a publisher's rule.
fn Trade.bars(self, book: Manuscript, other: Person, seat: Seat) -> Bool {
  theirs = book.file(other)
  var seats = @under_both_rules(theirs.sent_to)
  if @seat(other) is some(now) { seats.push(now) }
  theirs.has_it() and not seats.all(taken => can_both_read(seat, taken))
}

// The others who have been sent it, by the day on which each first was.
fn Manuscript.others(self, person: Person) -> List<Person> {
  var others = List<Person>()
  for fact in @facts.sorted_by(fact => fact.on) {
    if fact.act is :about(other, :submit(_)) and other != person { others.push_unique(other) }
  }

  others
}

// The others who would bar a submission to her.
pub fn Trade.rivals(self, book: Manuscript, person: Person) -> List<Person> {
  seat = @seat(person) else return []
  book.others(person).filter(other => @bars(book, other, seat))
}

// The lines that a strike ends with, if it turns one of these histories into the other.
pub fn Trade.strike_warnings(self, before: Manuscript, book: Manuscript) -> List<Text> {
  var lines = List<Text>()
  for person, file in book.files() {
    if before.file(person).has_it() or not file.has_it() { continue }
    lines += book.others(person)
      .filter(other => file.stage == :bought and book.file(other).stage == :bought)
      .map(other => "{other.name} has bought it too.")
    lines += book.others(person)
      .filter(other => @under_both_rules(file.sent_to).any(seat => @bars(book, other, seat)))
      .map(other => "{other.name} has it too, against a publisher's rule.")
  }

  lines
}

// Whether sending it to her would really break a rule, whatever anything is called now.
pub fn Trade.is_breach(self, book: Manuscript, person: Person) -> Bool {
  seat = @seat(person) else return false
  book.files().any((_, theirs) => {
    there = @seat_at(theirs.sent_to.desk)
    theirs.has_it()
      and not (can_both_read(seat, there)
        and can_both_read(seat, Seat { ..there, rule: theirs.sent_to.rule }))
  })
}

// Whether a submission to her on that day may be recorded without --anyway.
pub fn Trade.may_send(self, book: Manuscript, person: Person, on: Int) -> Bool {
  file = book.file(person)
  seat = @seat(person) else return false
  if file.said_no or file.has_it() { return false }
  if file.stage == :invited and not file.has_revision { return false }
  for other, theirs in book.files() {
    if theirs.stage == :bought or (other != person and theirs.exclusive_until >= on) {
      return false
    }

    if @bars(book, other, seat) { return false }
    if theirs.stage == :reading and not @lists(theirs.sent_to) { return false }
  }

  true
}

// Whether nobody but her has the book, or a promise of it on that day.
pub fn Manuscript.is_hers_alone(self, person: Person, on: Int) -> Bool {
  @files()
    .all((other, file) => other == person or (not file.has_it() and file.exclusive_until < on))
}

// Returns the book after one `submit` command, or none if any part of that is refused.
pub fn Trade.after_sending(
  self,
  book: Manuscript,
  people: [Person],
  until: Int?,
  anyway: Bool,
  on: Int,
) -> Manuscript? {
  if on > @today { return none }
  var after = book
  for person in people {
    if not (anyway or @may_send(after, person, on)) { return none }
    after = try after.plus(Fact { on, act: :about(person, :submit(try @seat(person))) })
    last = until else continue
    if not (anyway or after.is_hers_alone(person, on)) { return none }
    after = try after.plus(Fact { on, act: :about(person, :promise(last)) })
  }

  after
}

// Editors are proposed from rank 1 to rank 3, and one with no rank isn't.
fn Manuscript.rank(self, person: Person) -> Int? {
  stage = @file(person).stage
  if stage == :invited { return 1 }
  if stage != :unseen { return none }
  match (@genres, person.wants) {
    (:open, _) | (_, :open) => 3
    (:crime, :poetry) | (:poetry, :crime) => none
    else => 2
  }
}

// Those whom a run lists under "Invited a revision".
pub fn Manuscript.inviters(self) -> List<Person> {
  @files().filter((_, file) => file.stage == :invited).keys()
}

// Whether she's passed over for the sake of a colleague who's listed there.
fn Trade.must_give_way(self, book: Manuscript, person: Person, seat: Seat) -> Bool {
  inviters = book.inviters()
  not inviters.has(person) and inviters.any(other => {
    @seat(other) is some(hers)
      and hers.desk.house == seat.desk.house
      and not can_both_read(seat, hers)
  })
}

pub fn Trade.next_round(self, book: Manuscript) -> List<Person> {
  var round = List<Person>(), seats = List<Seat>()
  files = book.files()
  if files.any((_, file) => file.exclusive_until >= @today or file.stage is :offered | :bought) {
    return round
  }

  readers = @out_with(book).size
  for rank in 1..=3 {
    for person in @in_order() {
      seat = @seat(person) else continue
      if book.rank(person) == rank
          and not @is_away(person)
          and not @must_give_way(book, person, seat)
          and readers + round.size < book.round_size
          and @may_send(book, person, @today)
          and seats.all(other => can_both_read(seat, other)) {
        round.push(person)
        seats.push(seat)
      }
    }
  }

  round
}

pub fn Trade.usual_days(self, person: Person) -> Int {
  if @stated.get(person) is some(days) { return days }
  var waits = @books.values().flat_map(book => book.waits(person)).sorted()
  if waits.size < 3 { return 42 }
  while waits.size > 2 { waits = copy waits[1..waits.size - 1] }
  max(waits[waits.size - 1], 7)
}

fn Trade.is_out_of_patience(self, days_sent: [Int]) -> Bool {
  not days_sent.is_empty() and days_sent.all(sent => @today > sent + (@patience else 21))
}

// The letters that there's reason to send today, drafted or not.
fn Trade.due(self, book: Manuscript) -> List<Note> {
  files = book.files()
  bidders = files.values().filter(file => file.stage is :offered | :bought)
  var notes = List<Note>()
  for person, file in files {
    if file.stage != :reading or @desks[person] is none { continue }
    for bidder in bidders {
      notes.push(Note { to: person, kind: :notice, cause: bidder.offer })
    }

    if @today <= file.has_until or @is_away(person) { continue }
    cause = file.start()
    is_late = @today > file.sent_on + @usual_days(person) and @today > file.exclusive_until
    if is_late and bidders.is_empty() and @seat(person)?.place() == file.sent_to.place() {
      if not book.days_sent(:last_call, person, file.start()).is_empty() { continue }
      reminders = book.days_sent(:reminder, person, file.start())
      if reminders.is_empty() { notes.push(Note { to: person, kind: :reminder, cause }) }
      if @is_out_of_patience(reminders) { notes.push(Note { to: person, kind: :last_call, cause }) }
    }
  }

  notes
}

// Drafts the letters that are newly due, and returns them.
pub fn Trade.draft_due(edit self, title: Title) -> List<Note> {
  new = @due(@books[title]).filter(note => @books[title].number_of(note) is none)
  @books[title].facts += new.map(note => Fact { on: @today, act: :draft(note) })
  new
}

// What a reader's row says after her usual time.
pub fn Trade.row_ending(self, book: Manuscript, person: Person) -> Text {
  file = book.file(person)
  reminder = book.days_sent(:reminder, person, file.start()).max()
  last_call = book.days_sent(:last_call, person, file.start()).max()
  (reminder.map(on => ", reminded {day(on)}") else "")
    + (last_call.map(on => ", last call {day(on)}") else "")
    + (if @today <= file.has_until { ", has until {day(file.has_until)}" } else { "" })
    + (if @is_away(person) { ", away until {day(@away_until[person])}" } else { "" })
}

// The readers who have a place in the round.
pub fn Trade.out_with(self, book: Manuscript) -> List<Person> {
  quiet = @gone_quiet(book)
  book.files().filter((person, file) => file.stage == :reading and not quiet.has(person)).keys()
}

pub fn Trade.gone_quiet(self, book: Manuscript) -> List<Person> {
  book.files()
    .filter(
      (person, file) => file.stage == :reading
        and @is_out_of_patience(book.days_sent(:last_call, person, file.start()))
        and @today > max(file.exclusive_until, file.has_until)
    )
    .keys()
}

pub fn Trade.waiting(self, book: Manuscript) -> List<Note> {
  @due(book).filter(note => book.number_of(note) is some(number) and not book.is_sent(number))
}

fn long_date(number: Int) -> Text {
  date = day(number)
  "{time.month_names[date.month - 1]} {date.day}, {date.year}"
}

const bid_request = "We have now received an offer for it. If you're interested, please let me know"

fn Trade.news(self, book: Manuscript, note: Note) -> Text {
  if note.kind == :reminder {
    "Have you had a chance to read it? I'd be glad to hear what you think."
  } else if note.kind == :last_call {
    "If you're still considering it, please let me know. Otherwise I'll assume that it isn't for you."
  } else if book.is_sold() {
    "I'm writing to let you know that we have accepted an offer for it. Thank you for your time."
  } else if book.facts[note.cause - 1].act is :about(_, :offer(some(last))) and @today <= last {
    "{bid_request} by {long_date(last)}."
  } else {
    "{bid_request} as soon as you can."
  }
}

// A draft's heading, its "To:" and "Subject:" lines and its paragraph, on one line.
pub fn Trade.letter(self, book: Manuscript, note: Note) -> Text {
  number = book.number_of(note) else panic("it has been drafted")
  title = book.title.words
  subject = match note.kind {
    :reminder => "Following up on {title}"
    :last_call => "Still considering {title}?"
    :notice => "An offer for {title}"
  }

  "--- {book.title.name}, letter #{number} --- To: {note.to.name} Subject: {subject} "
    + "I sent you {title}, by Ida, on {long_date(book.file(note.to).sent_on)}. {@news(book, note)}"
}
