// Compares what the commands do and print with a model that's written from the rules alone. The
// records are saved and loaded again between commands.
import cli
import time
import ./directory { Rule }
import ./fixtures { day }

table Person | usual_days: Int {
  ann        | 5
  ben        | 10
  cleo       | 20
  dev        | 10
  eva        | 5
}

table Desk | publisher: Str | rule: Rule {
  tern     | "Harbor"       | :one_per_division
  gull     | "Harbor"       | :one_per_division
  aurora   | "North"        | :one_per_publisher
  polar    | "North"        | :one_per_publisher
  quill    | "Quill"        | :no_limit
  solo     | "Solo"         | :exclusive_only
}

type Span = Int where 0 <= it <= 12
type Answer = declined | invited | offered | accept | withdraw | follow

type Step =
  | submit(Person, anyway: Bool)
  | answer(Person, Answer)
  | offer_with_date(Person, days: Span)
  | strike_sale(Person)
  | exclusive(Person, days: Span, anyway: Bool)
  | revise
  | move(Person, Desk?)
  | wait(days: Span)
  | run

type Stage = unseen | reading | offered | bought | declined | invited | withdrawn

// What the model knows of one editor.
data File {
  desk: Desk?,
  stage: Stage = :unseen,
  sent_to: Desk = :tern,
  sent_on: Int = 0,
  said_no: Bool = false,
  has_revision: Bool = false,
  exclusive_until: Int = 0,
  is_reminded: Bool = false,
  offer: Int = 0,
  answer_by: Int = 0,
  sale_entry: Int = 0,
  offers_told: Set<Int> = Set(),
}

data World { files: Map<Person, File>, today: Int = 1, offers: Int = 0, saved: Text }

fn can_both_read(a: Desk, b: Desk) -> Bool {
  if a == :solo or b == :solo { return false }
  a.publisher != b.publisher or a == :quill or (a.publisher == "Harbor" and a != b)
}

fn World.may_send(self, person: Person) -> Bool {
  file = @files[person]
  desk = file.desk else return false
  if file.said_no or file.stage is :reading | :offered { return false }
  if file.stage == :invited and not file.has_revision { return false }
  for other, theirs in @files {
    if theirs.stage == :bought or (other != person and theirs.exclusive_until >= @today) {
      return false
    }

    if theirs.stage is :reading | :offered {
      if not can_both_read(desk, theirs.sent_to) { return false }
      if theirs.desk is some(now) and not can_both_read(desk, now) { return false }
    }
  }

  true
}

fn File.can_take(self, answer: Answer) -> Bool {
  match answer {
    :declined => @stage is not :unseen | :declined
    :invited => @stage is not :unseen | :invited
    :offered => @stage is not :unseen | :offered | :bought
    :accept => @stage == :offered
    :withdraw => @stage is :reading | :offered | :bought | :invited
    :follow => @stage == :reading and @desk is not none
  }
}

fn World.may_promise(self, person: Person, anyway: Bool) -> Bool {
  is_shared = @files.any(
    (other, file) => other != person
      and (file.stage is :reading | :offered | :bought or file.exclusive_until >= @today)
  )
  @files[person].stage is :reading | :offered | :bought | :invited and (anyway or not is_shared)
}

fn World.next_round(self) -> List<Text> {
  var round = List<Text>(), desks = List<Desk>()
  if @files.any((_, file) => file.exclusive_until >= @today or file.stage is :offered | :bought) {
    return round
  }

  readers = @files.count((_, file) => file.stage == :reading)
  for stage in [Stage.invited, Stage.unseen] {
    for person, file in @files {
      desk = file.desk else continue
      if file.stage == stage
          and readers + round.size < 3
          and @may_send(person)
          and desks.all(other => can_both_read(desk, other)) {
        round.push(person.name)
        desks.push(desk)
      }
    }
  }

  round
}

fn long_date(number: Int) -> Text {
  date = day(number)
  "{time.month_names[date.month - 1]} {date.day}, {date.year}"
}

// A letter as `letters_in` gives it.
fn World.letter(self, person: Person, subject: Str, news: Str) -> Text {
  opening = "I sent you Salt, by Ida, on {long_date(@files[person].sent_on)}."
  "To: {person.name} Subject: {subject} Salt {opening} {news}"
}

fn World.notice(self, person: Person, bidder: File) -> Text {
  news = if @files.any((_, file) => file.stage == :bought) {
    "I'm writing to let you know that we have accepted an offer for it. Thank you for your time."
  } else if @today <= bidder.answer_by {
    "{bid_request} by {long_date(bidder.answer_by)}."
  } else {
    "{bid_request} as soon as you can."
  }

  @letter(person, "An offer for", news)
}

const bid_request = "We have now received an offer for it. If you're interested, please let me know"
const chaser = "Have you had a chance to read it? I'd be glad to hear what you think."

// Drafts what's due, and returns the new letters and the older ones that are still waiting.
fn World.draft(edit self) -> (List<Text>, List<Text>) {
  bidders = @files.values().filter(file => file.stage is :offered | :bought)
  var new = List<Text>(), older = List<Text>()
  for person in Person.all {
    file = @files[person]
    if file.stage != :reading or file.desk is none { continue }
    for bidder in bidders {
      edit pile = if @files[person].offers_told.add(bidder.offer) { new } else { older }
      pile.push(@notice(person, bidder))
    }

    is_late = @today > file.sent_on + person.usual_days and @today > file.exclusive_until
    if is_late and bidders.is_empty() and file.desk == file.sent_to {
      edit pile = if file.is_reminded { older } else { new }
      pile.push(@letter(person, "Following up on", chaser))
      @files[person].is_reminded = true
    }
  }

  (new.sorted(), older.sorted())
}

// The "To:" line, the "Subject:" line and the paragraph of each letter that a command printed.
fn letters_in(output: Str) -> List<Text> {
  lines = output.lines()
  var found = List<Text>()
  for at, line in lines {
    if line.starts_with("To: ") { found.push("{line} {lines[at + 1]} {lines[at + 5]}") }
  }

  found.sorted()
}

fn World.note_answer(edit self, person: Person, answer: Answer) {
  @offers += 1
  edit file = @files[person]
  match answer {
    :declined => file = File { ..file, stage: :declined, said_no: true, exclusive_until: 0 }
    :invited => file = File { ..file, stage: :invited, said_no: false, has_revision: false }
    :offered => file = File { ..file, stage: :offered, offer: @offers, answer_by: 0 }
    :accept => file.stage = :bought
    :withdraw => file = File { ..file, stage: :withdrawn, exclusive_until: 0 }
    :follow => file.sent_to = file.desk else panic("a book followed an editor who has no job")
  }
}

// Runs the real command, and returns what it prints, or none if it's refused.
fn World.command(edit self, line: Str) -> Text? {
  var editors = Map<Text, Editor>()
  for person, file in @files {
    post = file.desk.map(desk => Post {
      publisher: desk.publisher,
      division: desk.name,
      rule: desk.rule,
    })

    editors[person.name] = Editor {
      id: person.name,
      name: person.name,
      post,
      reply_days: person.usual_days,
    }
  }

  options = cli.parse<commands.Options>("rounds", line.words().list())
  var current = records.decode(@saved)
  output = perform(
    edit current,
    Directory { agent: "M", editors },
    day(@today),
    options.command,
  ) catch _ {
    return none
  }

  @saved = current.encode()
  output
}

fn World.check_run(edit self) {
  output = @command("run salt") else panic("a run is never refused")
  var proposed = List<Text>(), is_in_round = false
  for line in output.lines() {
    if not line.starts_with(" ") {
      is_in_round = line == "Next round:"
    } else if is_in_round {
      proposed.push(line.trim().cut(' ').0)
    }
  }

  expect proposed == @next_round()
  expect letters_in(output) == @draft().0
  @check_letters()
}

// The model drafts on a copy, since `letters` drafts nothing.
fn World.check_letters(edit self) {
  var trial = copy self
  waiting = trial.draft().1
  expect letters_in(@command("letters") else panic("`letters` is never refused")) == waiting
}

fn entry_number(line: Str) -> Int {
  line.trim_prefix("#").cut(' ').0.to_int() else panic("an entry's line starts with its number")
}

// Runs a command that has to be accepted just if the model allows it.
fn World.attempt(edit self, line: Str, is_allowed: Bool) -> Text? {
  output = @command(line)
  expect (line, output is not none) == (line, is_allowed)
  output
}

fn anyway_flag(anyway: Bool) -> Str {
  if anyway { "--anyway" } else { "" }
}

fn World.take_step(edit self, step: Step) {
  match step {
    :submit(person, anyway) => {
      file = @files[person]
      is_possible = not file.said_no and file.stage is not :reading | :offered | :bought
      expected = if anyway { is_possible and file.desk is not none } else { @may_send(person) }
      _ = @attempt("submit salt {person.name} {anyway_flag(anyway)}", expected)
      if expected and file.desk is some(desk) {
        @files[person] = File {
          ..file,
          stage: :reading,
          sent_to: desk,
          sent_on: @today,
          is_reminded: false,
        }
      }
    }
    :answer(person, answer) => if @attempt(
      "{answer.name} salt {person.name}",
      @files[person].can_take(answer),
    ) is some(line) {
      @note_answer(person, answer)
      if answer == :accept { @files[person].sale_entry = entry_number(line) }
    }
    :offer_with_date(person, days) => if @attempt(
      "offered salt {person.name} --answer-by {day(@today + days)}",
      @files[person].can_take(:offered),
    ) is not none {
      @note_answer(person, :offered)
      @files[person].answer_by = @today + days
    }
    :strike_sale(person) => if @files[person].stage == :bought {
      expect @command("strike salt {@files[person].sale_entry}") is not none
      @files[person].stage = :offered
    }
    :exclusive(person, days, anyway) => if @attempt(
      "exclusive salt {person.name} {day(@today + days)} {anyway_flag(anyway)}",
      @may_promise(person, anyway),
    ) is not none {
      @files[person].exclusive_until = @today + days
    }
    :revise => {
      expect @command("revised salt") is not none
      for person in Person.all { @files[person].has_revision = true }
    }
    :move(person, desk) => @files[person].desk = desk
    :wait(days) => @today += days
    :run => @check_run()
  }
}

fn World.new() -> World {
  desks = [Desk.tern, :tern, :gull, :aurora, :polar]
  var world = World {
    files: Map.of(Person.all, person => (person, File { desk: desks[Int(person)] })),
    saved: Records {}.encode(),
  }

  _ = world.command("add salt --title Salt --author Ida")
  world
}

// Some books start out with readers, so that a short list of steps can reach the later rules.
test "the commands agree with a model" (readers: [Bool; 5], steps: List<Step>) {
  set_time_limit(120s)
  var world = World()
  for person in Person.all {
    if readers[Int(person)] { world.take_step(:submit(person, anyway: true)) }
  }

  for step in steps { world.take_step(step) }
  world.check_run()
}

// Generated steps seldom name one editor several times running, so this tries every such history.
test "each short history of one editor is accepted or refused as in the model" {
  set_time_limit(120s)
  var moves: List<Step> = Answer.all.map(answer => Step.answer(:ann, answer))
  moves += [:submit(:ann, anyway: false), :exclusive(:ann, 3, anyway: false)]
  var world = World()
  world.take_step(:submit(:ann, anyway: false))
  for _ in 0..3 { world.take_step(each(moves)) }
  world.check_run()
}

data Bid { days_to_answer: Span?, is_accepted: Bool }

// Steps alone seldom reach a sale with a rival offer, so here four readers may start by bidding.
test "the letters agree with the model as sales come and go" (bids: [Bid?; 4], steps: List<Step>) {
  set_time_limit(120s)
  var world = World()
  for person in Person.all { world.take_step(:submit(person, anyway: true)) }
  for at, bid in bids {
    person = Person.all[at]
    terms = bid else continue
    world.take_step(match terms.days_to_answer {
      some(days) => :offer_with_date(person, days)
      none => :answer(person, :offered)
    })

    if terms.is_accepted { world.take_step(:answer(person, :accept)) }
    world.check_run()
  }

  for step in steps {
    world.take_step(step)
    world.check_letters()
  }
}
