// Compares what the commands accept and print with the model. The records are saved and loaded
// again between commands.
import cli
import sim
import ./directory { Rule }
import ./fixtures { day }
import ./model { Act, Desk, Fact, House, Manuscript, Move, Person, Taste, Title, Trade }

type Span = Int where 0 <= it <= 12

// A last day, counted from today.
type Deadline = Int where -3 <= it <= 12

// How many days ago something happened. -1 is tomorrow.
type Ago = Int where -1 <= it <= 8

// How many days ago, when that may be before several rounds of letters.
type LongAgo = Int where 2 <= it <= 40

// An entry, counted back from the end. 0 is just past the last one.
type Recent = Int where 0 <= it <= 12

type StatedDays = Int where 1 <= it <= 20

type Places = Int where 0 <= it <= 5

// The commands that name a book and an editor. What a `follow` records depends on her job.
table Answer | move: Move? {
  declined   | :decline
  invited    | :invite
  offered    | :offer(none)
  accept     | :accept
  withdraw   | :withdraw
  follow     | none
}

// The answers that can undo a sale.
type Ending = Answer where it is :declined | :invited | :withdraw

type Step =
  | submit(Person, anyway: Bool)
  | submit_several(Person, second: Person?, exclusive: Deadline?, anyway: Bool)
  | answer(Person, Answer)
  | close_anyway(Person, Ending)
  | offer_with_date(Person, Deadline)
  | accept_anyway(Person)
  | strike_sale(Person)
  | strike_extension(Person)
  | correct_submission(Person, LongAgo)
  | strike(Recent)
  | mark_sent(Recent)
  | send_waiting
  | exclusive(Person, Deadline, anyway: Bool)
  | extend(Person, Deadline)
  | revise
  | amend(Taste, Places)
  | move(Person, Desk?)
  | change_rule(House, Rule)
  | respell
  | rename_house(House)
  | rename_desk(Desk)
  | wait(days: Span)
  | state_time(Person, days: StatedDays?)
  | state_patience(days: StatedDays?)
  | state_leave(Person, Deadline?)
  | turn_to(Title)
  | run
  | run_all
  | run_on(Ago, is_of_all: Bool)

// If the step records an entry, `ago` gives it a date.
data Turn { step: Step, ago: Ago? }

// The model, beside the program's saved records. Steps act on the book that has this title.
data World { trade: Trade, title: Title = :salt, saved: Text }

fn World.book(self) -> read Manuscript { @trade.books[@title] }

fn World.new() -> World {
  desks = [Desk.tern, :tern, :gull, :aurora, :polar]
  var world = World {
    trade: Trade { desks: Map.of(Person.all, person => (person, some(desks[Int(person)]))) },
    saved: Records {}.encode(),
  }

  for title in Title.all {
    _ = world.command("add {title.name} --title {title.words} --author Ida")
  }

  world
}

// Runs the real command, and returns what it prints, or none if it's refused.
fn World.command(edit self, line: Str) -> Text? {
  directory = publishers_file.parse(@trade.publishers_text())
  options = cli.parse<commands.Options>("rounds", line.words().list())
  var current = records.decode(@saved)
  output = perform(edit current, directory, day(@trade.today), options.command) catch _ {
    return none
  }

  @saved = current.encode()
  expect records.decode(@saved) == current
  output
}

// Runs a command that has to be refused just if the model gives no outcome for it.
fn World.attempt(edit self, line: Str, outcome: Manuscript?) -> ignorable Text? {
  output = @command(line)
  expect (line, output is none) == (line, outcome is none)
  if outcome is some(book) { @trade.books[@title] = book }
  output
}

fn World.dated(self, line: Str, on: Int) -> Text {
  if on == @trade.today { line } else { "{line} --on {day(on)}" }
}

// Tries a command that records one entry.
fn World.enter(
  edit self,
  line: Str,
  on: Int,
  act: Act,
  is_allowed: Bool = true,
) -> ignorable Text? {
  outcome = if is_allowed and on <= @trade.today { @book().plus(Fact { on, act }) } else { none }
  @attempt(@dated(line, on), outcome)
}

fn World.submit(edit self, people: [Person], until: Int?, anyway: Bool, on: Int) {
  var line =
    "submit {@title.name} {people.map(person => person.name).join(" ")} {anyway_flag(anyway)}"
  if until is some(last) { line += " --exclusive-until {day(last)}" }
  @attempt(@dated(line, on), @trade.after_sending(@book(), people, until, anyway, on))
}

fn World.answer(edit self, person: Person, answer: Answer, on: Int, anyway: Bool = false) {
  move = answer.move else return @follow(person, on)
  line = "{answer.name} {@title.name} {person.name} {anyway_flag(anyway)}"
  is_buyer = @book().file(person).stage == :bought
  needs_anyway = if move == :accept { @book().is_sold() } else { is_buyer }
  @enter(line, on, :about(person, move), anyway or not needs_anyway)
}

fn World.follow(edit self, person: Person, on: Int) {
  line = "follow {@title.name} {person.name}"
  seat = @trade.seat(person) else {
    @attempt(line, none)
    return
  }

  output = @enter(line, on, :about(person, :follow(seat))) else return
  warnings = @trade.rivals(@book(), person)
    .map(rival => "{rival.name} has it too, against a publisher's rule.\n")
  expect output.cut('\n').1 == warnings.join("")[..]
}

fn World.strike(edit self, number: Int) {
  before = copy @book()
  output = @attempt("strike {@title.name} {number}", before.without(number)) else return
  warnings = output.lines()[1..].filter(line => not line.starts_with("Notices of it"))
  expect warnings.join("\n") == @trade.strike_warnings(before, @book()).join("\n")
}

fn World.mark_sent(edit self, number: Int, on: Int) {
  @enter(
    "sent {@title.name} {number}",
    on,
    :send(number),
    not @book().is_before_reminder(number, on),
  )
}

// Each letter that a command printed, as `Trade.letter` gives it.
fn letters_in(output: Str) -> List<Text> {
  lines = output.lines()
  var found = List<Text>()
  for at, line in lines {
    if line.starts_with("--- ") {
      found.push("{line} {lines[at + 1]} {lines[at + 2]} {lines[at + 6]}")
    }
  }

  found
}

// The first word of each row in the sections that have this title.
fn listed_in(output: Str, title: Str) -> List<Text> {
  rows_in(output, title).map(row => "{row.cut(' ').0}")
}

// The rows in those sections, with one space between their words.
fn rows_in(output: Str, title: Str) -> List<Text> {
  var found = List<Text>(), is_inside = false
  for line in output.lines() {
    if not line.starts_with(" ") {
      is_inside = line.starts_with(title)
    } else if is_inside {
      found.push(line.words().list().join(" "))
    }
  }

  found
}

fn World.check_run(edit self, on: Int? = none) -> ignorable Text {
  @check_run_of([@title], "run {@title.name}", on)
}

fn World.check_run_of_all(edit self, on: Int? = none) {
  done = Title.all.filter(title => @trade.books[title].is_done())
  output = @check_run_of(Title.all.filter(title => not done.has(title)), "run", on)
  named = output.lines().filter_map(line => line.strip_prefix("Sold or shelved: "))
  expect named.join("") == done.map(title => title.name).join(", ")
}

fn World.check_run_on(edit self, on: Int, is_of_all: Bool) {
  has_later =
    @trade.books.any((title, book) => (is_of_all or title == @title) and book.has_entry_after(on))
  if on > @trade.today or has_later {
    @attempt("run {if is_of_all { "" } else { @title.name }} --on {day(on)}", none)
  } else if is_of_all {
    @check_run_of_all(on)
  } else {
    @check_run(on)
  }
}

fn World.reader_row(self, book: Manuscript, person: Person) -> Text {
  waited = (@trade.today - book.file(person).sent_on).with_noun("day", "days")
  usual = @trade.usual_days(person).with_noun("day", "days")
  "{person.name} {person.name} has had it {waited}, usually takes {usual}"
    + @trade.row_ending(book, person)
}

// A run has to print and save the same, with or without the lines of those who are back by its day.
fn World.run_both_ways(edit self, line: Str, on: Int) -> Text {
  var tidied = copy self
  tidied.trade.away_until.retain((_, last) => on <= last)
  output = @command(line) else panic("the model allows this run")
  if tidied.trade.away_until != @trade.away_until {
    expect tidied.command(line) == output
    expect tidied.saved == @saved
  }

  output
}

// Checks a run that has to cover these books, and returns what it printed.
fn World.check_run_of(edit self, titles: [Title], line: Str, on: Int?) -> Text {
  option = on.map(number => "--on {day(number)}") else ""
  output = @run_both_ways("{line} {option}", on else @trade.today)
  today = @trade.today
  @trade.today = on else today
  var proposed = List<Text>(), printed = List<Text>(), listed = List<Text>()
  var out = List<Text>(), quiet = List<Text>()
  for title in titles {
    new = @trade.draft_due(title)
    book = @trade.books[title]
    round = @trade.next_round(book)
    expect not round.any(person => @trade.is_breach(book, person))
    proposed += round.map(person => "{person.name}")
    printed += new.map(note => @trade.letter(book, note))
    listed += @trade.waiting(book).map(note => "#{book.number_of(note) else 0}")
    out += @trade.out_with(book).map(person => @reader_row(book, person))
    quiet += @trade.gone_quiet(book).map(person => @reader_row(book, person))
  }

  expect rows_in(output, "Out with:") == out
  expect rows_in(output, "Gone quiet") == quiet
  expect listed_in(output, "Next round:") == proposed
  expect letters_in(output) == printed
  expect listed_in(output, "Letters to send") == listed
  @trade.today = today
  @check_letters()
  output
}

// `editors` gives its verdict on everyone at once, so it reaches cases that `submit` seldom does.
// A run has to repeat it for one who invited a revision, if a publisher's rule keeps her out.
fn World.check_editors(edit self, agenda: Str) {
  output = @command("editors {@title.name}") else panic("`editors` is never refused")
  expect output.lines()[1..].map(line => line.contains(" yes: "))
    == @trade.in_order().map(person => @trade.may_send(@book(), person, @trade.today))
  for at, person in @trade.in_order() {
    line = output.lines()[at + 1]
    if line.contains(" yes: ") and @trade.is_away(person) {
      expect line.ends_with(", but away until {day(@trade.away_until[person])}")
    } else {
      expect not line.contains("away")
    }
  }

  expect rows_in(agenda, "Invited a revision:") == @book().inviters().map(person => {
    line = output.lines().first_where(line => line.starts_with("{person.name} "))
      else panic("she's listed")
    reason = line.cut_text(" no: ").1 else ""
    "{person.name} {person.name} invited {day(@book().file(person).invited_on)}"
      + if reason.ends_with("by a publisher's rule") { ", {reason}" } else { "" }
  })
}

fn World.check_letters(edit self) {
  output = @command("letters") else panic("`letters` is never refused")
  expect letters_in(output) == @trade.books.values()
    .flat_map(book => @trade.waiting(book).map(note => @trade.letter(book, note)))
}

fn anyway_flag(anyway: Bool) -> Str {
  if anyway { "--anyway" } else { "" }
}

// Renaming it a second time brings the old name back.
fn renamed(name: Str) -> Text { name.strip_suffix(" group") else "{name} group" }

fn World.take_step(edit self, step: Step, ago: Ago? = none) {
  today = @trade.today
  on = today - (ago else 0)
  match step {
    :submit(person, anyway) => @submit([person], none, anyway, on)
    :submit_several(first, second, exclusive, anyway) => {
      var people: List<Person> = [first]
      if second is some(person) { people.push(person) }
      @submit(people, exclusive.map(days => today + days), anyway, on)
    }
    :answer(person, answer) => @answer(person, answer, on)
    :close_anyway(person, ending) => @answer(person, ending, on, anyway: true)
    :offer_with_date(person, days) => @enter(
      "offered {@title.name} {person.name} --answer-by {day(today + days)}",
      on,
      :about(person, :offer(today + days)),
      today + days >= on,
    )
    :accept_anyway(person) => @answer(person, :accept, on, anyway: true)
    :strike_sale(person) => @strike(@book().file(person).sale)
    :strike_extension(person) => @strike(@book().file(person).extension)
    :correct_submission(person, days) => {
      @strike(@book().file(person).submission)
      @submit([person], none, true, max(today - days, 1))
    }
    :strike(back) => @strike(@book().facts.size + 1 - back)
    :mark_sent(back) => @mark_sent(@book().facts.size + 1 - back, on)
    :send_waiting => if @trade.waiting(@book()).first() is some(note) {
      @mark_sent(@book().number_of(note) else panic("a waiting letter has been drafted"), on)
    }
    :exclusive(person, days, anyway) => @enter(
      "exclusive {@title.name} {person.name} {day(today + days)} {anyway_flag(anyway)}",
      on,
      :about(person, :promise(today + days)),
      anyway or (@book().is_hers_alone(person, on) and today + days >= on),
    )
    :extend(person, days) => @enter(
      "extend {@title.name} {person.name} {day(today + days)}",
      on,
      :about(person, :extend(today + days)),
    )
    :revise => @enter("revised {@title.name}", on, :revise)
    :amend(genres, round_size) => @attempt(
      "amend {@title.name} --genres {genres.genres} --round-size {round_size}",
      Manuscript { ..@book(), genres, round_size },
    )
    :move(person, desk) => @trade.desks[person] = desk
    :change_rule(house, rule) => @trade.rules[house] = rule
    :respell => @trade.uses_capitals = not @trade.uses_capitals
    :rename_house(house) => @trade.house_names[house] = renamed(@trade.house_names[house])
    :rename_desk(desk) => @trade.desk_names[desk] = renamed(@trade.desk_names[desk])
    :wait(days) => @trade.today += days
    :state_time(person, some(days)) => @trade.stated[person] = days
    :state_time(person, none) => _ = @trade.stated.swap_remove(person)
    :state_patience(days) => @trade.patience = days
    :state_leave(person, some(days)) => @trade.away_until[person] = today + days
    :state_leave(person, none) => _ = @trade.away_until.swap_remove(person)
    :turn_to(title) => @title = title
    :run_all => @check_run_of_all()
    :run_on(days, is_of_all) => @check_run_on(today - days, is_of_all)
    :run => {
      agenda = @check_run()
      @check_editors(agenda)
    }
  }
}

// Some books start out with readers, so that a short list of steps can reach the later rules.
test "the commands agree with a model" (readers: [Bool; 5], steps: List<Step>) {
  set_time_limit(120s)
  var world = World()
  for person in Person.all {
    if readers[Int(person)] { world.take_step(:submit(person, anyway: true)) }
  }

  for step in steps { world.take_step(step) }
  world.check_run()
}

test "the commands agree with the model over a long history" (turns: [Turn; 120]) {
  set_time_limit(120s)
  var world = World()
  for turn in turns { world.take_step(turn.step, turn.ago) }
  world.take_step(:run)
}

fn each_step_for_ann() -> Step {
  var steps: List<Step> = Answer.all.map(answer => Step.answer(:ann, answer))
  each(
    steps + [
      :submit(:ann, anyway: false),
      :exclusive(:ann, 3, anyway: false),
      :extend(:ann, 3),
      :revise,
    ]
  )
}

// Generated steps seldom name one editor several times running, so this tries every such history.
test "each short history of one editor is accepted and struck out as in the model" {
  set_time_limit(120s)
  var world = World()
  world.take_step(:submit(:ann, anyway: false))
  for _ in 0..3 { world.take_step(each_step_for_ann()) }
  world.strike(each(0..=4))
  world.check_run()
}

test "a sale is undone, and brought back, just as in the model" {
  set_time_limit(120s)
  var world = World()
  world.take_step(:submit(:ann, anyway: false), ago: 3)
  for answer in [Answer.offered, :accept] { world.take_step(:answer(:ann, answer), ago: 1) }
  step = if each(false, true) {
    :close_anyway(:ann, each(Answer.all.filter_map(answer => Ending.of(answer))))
  } else {
    each_step_for_ann()
  }

  world.take_step(step, ago: each(-1..=2))
  world.take_step(each_step_for_ann())
  world.strike(each(0..=5))
  world.check_run()
}

test "each entry for one editor can be backdated just as far as in the model" {
  set_time_limit(120s)
  var world = World()
  world.take_step(:submit(:ann, anyway: false), ago: 3)
  world.take_step(each_step_for_ann(), ago: 1)
  world.take_step(each_step_for_ann(), ago: each(-1..=4))
  world.take_step(:run)
}

test "a reader keeps out the same editors as in the model, as rules, names and jobs change" {
  set_time_limit(120s)
  var world = World()
  world.take_step(:change_rule(:harbor, each(Rule.all)))
  if each(false, true) { world.take_step(:respell) }
  world.take_step(:submit(:ann, anyway: false))
  if each(false, true) { world.take_step(:respell) }
  world.take_step(:change_rule(:harbor, each(Rule.all)))
  world.take_step(:move(:ann, each(Desk.all.map(desk => some(desk)) + [none])))
  if each(false, true) { world.take_step(:answer(:ann, :follow)) }
  world.take_step(:run)
}

// An editor is sent the book on some day and under some rule, and later moves to some desk.
data Holder { ago: Ago, rule: Rule, desk: Desk? }

// A holder for each person, and the rule that each publisher has in the end.
data Crowd { holders: [Holder; 5], rules: [Rule; 4] }

// Each person takes her own steps between being sent the book and moving.
fn Crowd.world(self, steps_of: fn(Person) -> List<Step>) -> World {
  var world = World()
  for person in Person.all {
    holder = @holders[Int(person)]
    desk = world.trade.desks[person] else panic("everyone starts with a job")
    world.take_step(:change_rule(desk.house, holder.rule))
    world.take_step(:submit(person, anyway: true), holder.ago)
    for step in steps_of(person) { world.take_step(step) }
    world.take_step(:move(person, holder.desk))
  }

  for house in House.all { world.take_step(:change_rule(house, @rules[Int(house)])) }
  world
}

test "a follow warns of the same editors as the model, in the same order" (
  crowd: Crowd,
  answers: [Answer?; 5],
) {
  set_time_limit(120s)
  var world = crowd.world(person => {
    if answers[Int(person)] is some(answer) { [:answer(person, answer)] } else { [] }
  })

  for person in Person.all { world.take_step(:answer(person, :follow)) }
}

// How many steps an editor takes toward buying the book.
type Progress = Int where 0 <= it <= 2

test "a strike warns of the same buyers and rivals as the model, in the same order" (
  crowd: Crowd,
  progress: [Progress; 5],
  endings: [Ending?; 5],
) {
  set_time_limit(120s)
  world = crowd.world(person => {
    var steps: List<Step> = [:answer(person, :offered), :accept_anyway(person)]
    steps.truncate(progress[Int(person)])
    if endings[Int(person)] is some(ending) { steps.push(:close_anyway(person, ending)) }
    steps
  })

  for number in 1..=world.book().facts.size {
    var trial = copy world
    trial.strike(number)
  }
}

test "a new name holds a book back just as long as in the model" {
  set_time_limit(120s)
  var world = World()
  world.take_step(:change_rule(:harbor, each(Rule.all)))
  world.take_step(:submit(:ann, anyway: false))
  rename = each(Step.rename_house(:harbor), Step.rename_desk(:tern), Step.rename_desk(:gull))
  world.take_step(rename)
  world.take_step(:move(:ann, each(some(Desk.tern), some(Desk.gull), some(Desk.quill), none)))
  world.take_step(:run)

  if each(false, true) { world.take_step(:answer(:ann, each(Answer.all))) }
  world.take_step(:run)
  world.take_step(rename)
  world.take_step(:run)
}

test "a submission that's recorded again, or renewed, is chased as in the model" {
  set_time_limit(120s)
  var world = World()
  world.take_step(:submit(:ann, anyway: false), ago: 8)
  world.check_run()
  if each(false, true) { world.take_step(:send_waiting) }
  if each(false, true) {
    world.strike(1)
  } else {
    world.take_step(:answer(:ann, :withdraw), ago: 7)
  }

  world.take_step(:wait(1))
  world.take_step(:submit(each(Person.ann, Person.ben), anyway: false), ago: each(0..=8))
  world.take_step(:wait(12))
  world.check_run()

  // The first reminder is marked sent late, and then that's taken back.
  world.mark_sent(2, world.trade.today)
  world.check_run()
  world.take_step(:strike(1))
  world.check_run()
}

test "a reminder or a notice can be marked sent just as early as in the model" {
  set_time_limit(120s)
  var world = World()
  world.take_step(:submit(:ann, anyway: false), ago: 7)
  world.take_step(:submit(:dev, anyway: false), ago: 6)
  if each(false, true) { world.take_step(:answer(:dev, :offered), ago: 3) }
  world.check_run()
  world.strike(each(0..=3))
  world.mark_sent(each(3, 4), world.trade.today - each(-1..=8))
  world.check_run()
}

// Some days pass, a waiting letter may go out, and then one of `twists` happens.
data Spell {
  days: Span,
  is_sent: Bool,
  ago: Ago?,

  // The twist takes what it needs from these.
  answer: Answer,
  entry: Recent,
  last_day: Deadline,
  leave: Deadline?,
  desk: Desk?,
  stated: StatedDays?,
  long_ago: LongAgo,
}

// What may happen between the letters to Ann.
fn Spell.twists(self) -> List<List<Step>> {
  [
    [],
    [:correct_submission(:ann, @long_ago)],
    [:answer(:ann, :invited), :submit(:ann, anyway: true)],
    [:strike(@entry)],
    [:mark_sent(@entry)],
    [:exclusive(:ann, @last_day, anyway: true)],
    [:extend(:ann, @last_day)],
    [:strike_extension(:ann)],
    [:answer(:ann, @answer)],
    [:answer(:dev, :offered)],
    [:answer(:dev, :withdraw)],
    [:move(:ann, @desk)],
    [:state_time(:ann, @stated)],
    [:state_patience(@stated)],
    [:state_leave(:ann, @leave)],
  ]
}

fn World.take_spell(edit self, spell: Spell) {
  @take_step(:wait(spell.days))
  @check_run()
  if spell.is_sent { @take_step(:send_waiting, spell.ago) }
  for step in sim.one_of(spell.twists()) { @take_step(step, spell.ago) }
  @take_step(:run)
}

// Steps alone seldom get as far as a last call, so here time passes and letters go out.
test "silent readers are chased as in the model" (spells: [Spell; 16]) {
  set_time_limit(120s)
  var world = World()
  world.take_step(:amend(:open, 2))
  for person in [Person.ann, :dev] { world.take_step(:submit(person, anyway: false), ago: 8) }
  for spell in spells { world.take_spell(spell) }
}

// Ends Ann's reading and sends her the book again, both on the earliest day that's allowed. If a
// later submission has been struck out, that waits for its letters, or this would be its
// correction.
fn check_resubmission(take world: World, answer: Answer) {
  book = copy world.book()
  var on = book.file(:ann).latest
  for fact in book.facts {
    if fact.act is :send(number)
        and book.facts[number - 1].act is :draft(note)
        and note.cause > book.file(:ann).submission
        and book.facts[note.cause - 1].was is some(:about(_, :submit(_))) {
      on = max(on, fact.on)
    }
  }

  world.take_step(:move(:ann, :tern))
  world.answer(:ann, answer, on)
  world.answer(:ann, :invited, on)
  world.submit([:ann], none, true, on)
  check_fresh_start(world)
}

// Gives her more time, which ends as early as it can once all of her letters have gone out.
fn check_extension(take world: World) {
  world.take_step(:move(:ann, world.book().file(:ann).sent_to.desk))
  on = world.book().file(:ann).latest
  var until = on
  for fact in world.book().facts {
    if fact.act is :send(_) { until = max(until, fact.on) }
  }

  world.enter("extend salt ann {day(until)}", on, :about(:ann, :extend(until)))
  check_fresh_start(world)
}

fn check_fresh_start(take world: World) {
  world.take_step(:state_time(:ann, 1))
  world.trade.today += 13  // Any leave or exclusive is over by then.
  output = world.command("run salt") else panic("a plain run is never refused")
  waited = world.trade.today - world.book().file(:ann).sent_on
  expect rows_in(output, "Out with:") == ["ann ann has had it {waited} days, usually takes 1 day"]
  expect output.contains("a reminder to ann  new, below")
}

// This one doesn't ask the model which letters count, since that could share the program's mistake.
test "after a resubmission or more time, she's chased afresh" (spells: [Spell; 8], answer: Answer) {
  set_time_limit(120s)
  var world = World()
  world.take_step(:submit(:ann, anyway: false), ago: 8)
  for spell in spells {
    world.take_spell(spell)
    if world.book().file(:ann).stage != :reading { continue }
    check_resubmission(world, answer)
    check_extension(world)
  }
}

// Reminds her and makes a last call, as far as this many drafts and sendings.
fn World.chase(edit self, stages: Int) {
  for stage in 0..stages {
    if stage % 2 == 0 { @trade.today += 5 } else { @take_step(:send_waiting) }
    @check_run()
  }
}

test "an extension restarts the chase as in the model, at each stage and until it's struck out" {
  set_time_limit(120s)
  var world = World()
  world.take_step(:submit(:ann, anyway: false), ago: 8)
  world.chase(each(0..=5))
  world.take_step(:extend(:ann, each(-1, 0, 5)), ago: 8)
  world.chase(each(0..=5))
  world.strike(world.book().file(:ann).extension)
  world.check_run()
  world.chase(5)
}

test "a leave holds up the chase as in the model, at each stage and with or without an offer" {
  set_time_limit(120s)
  var world = World()
  for person in [Person.ann, :dev] { world.take_step(:submit(person, anyway: false), ago: 8) }
  world.chase(each(0..=5))
  world.take_step(:state_leave(:ann, each(-1, 0, 4, 5, 12)))
  if each(false, true) { world.take_step(:answer(:dev, :offered)) }
  world.check_run()
  world.chase(7)
}

test "a round is chosen as in the model, for each genre and size" {
  set_time_limit(120s)
  var world = World()
  world.take_step(:change_rule(:harbor, each(Rule.one_per_division, Rule.no_limit)))
  world.take_step(:amend(each(Taste.all), each(0..=5)))
  world.check_run()

  person = each(Person.all)
  for step in [Step.submit(person, anyway: false), :answer(person, :invited), :revise] {
    world.take_step(step)
    world.check_run()
  }
}

test "a round leaves room for those who invited a revision as in the model, wherever they are" {
  set_time_limit(120s)
  var world = World()
  world.take_step(:amend(:open, 5))
  for person in Person.all[..each(1, 2)] {
    world.take_step(:submit(person, anyway: true))
    world.take_step(:answer(person, :invited))
  }

  world.take_step(:change_rule(:harbor, each(Rule.all)))
  world.take_step(:move(:ann, each(some(Desk.tern), some(Desk.gull), some(Desk.polar), none)))
  world.take_step(:state_leave(:ann, each(-1, 0)))
  if each(false, true) { world.take_step(:revise) }
  world.take_step(:run)
  world.take_step(:submit(each(Person.ben, Person.cleo, Person.dev), anyway: false))
  world.take_step(:run)
  world.take_step(:answer(:ann, each(Answer.withdraw, Answer.declined)))
  world.take_step(:run)
}

test "a round is filled as in the model, whoever is away" {
  set_time_limit(120s)
  var world = World()
  for person in Person.all { world.take_step(:state_leave(person, each(-1, 0))) }
  world.take_step(:run_on(1, is_of_all: false))
  world.take_step(:run)
  world.take_step(:submit(:ann, anyway: false))
}

// Each of these is a submission to Ann, how long she has it and what is recorded then.
data Reading { title: Title, days: Span, answer: Answer }

test "reminders wait for the time that the model learns from both books" (readings: [Reading; 8]) {
  set_time_limit(120s)
  var world = World()
  world.take_step(:state_time(:ann, none))
  for reading in readings {
    world.take_step(:turn_to(reading.title))
    world.take_step(:submit(:ann, anyway: true))
    world.take_step(:wait(reading.days))
    world.take_step(:answer(:ann, reading.answer))
    world.take_step(:answer(:ann, :invited))
  }

  world.take_step(:submit(:ann, anyway: true))
  world.trade.today += world.trade.usual_days(:ann)
  world.check_run_of_all()
  expect world.trade.waiting(world.book()).is_empty()
  world.take_step(:wait(1))
  world.check_run_of_all()
  expect world.trade.waiting(world.book()).size == 1
}

data Bid { days_to_answer: Span?, is_accepted: Bool }

// Steps alone seldom reach a sale with a rival offer, so here four readers may start by bidding.
test "the letters agree with the model as sales come and go" (bids: [Bid?; 4], steps: List<Step>) {
  set_time_limit(120s)
  var world = World()
  for person in Person.all { world.take_step(:submit(person, anyway: true)) }
  for at, bid in bids {
    person = Person.all[at]
    terms = bid else continue
    world.take_step(match terms.days_to_answer {
      some(days) => :offer_with_date(person, days)
      none => :answer(person, :offered)
    })

    if terms.is_accepted {
      world.take_step(:answer(person, :accept))
      world.take_step(:accept_anyway(person))
    }

    world.check_run()
  }

  for step in steps {
    world.take_step(step)
    world.check_letters()
  }
}
