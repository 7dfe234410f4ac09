// Plays generated histories of a whole firm against a plain model of NOTES.md. The model uses none
// of the server's code, and keeps each grade as a number from 0 to 2.
import calls { Edit, Seen }
import server/scenarios { TestClient, wait }
import ../share/grades { Definitions, Grade }
import ./archive
import ./corrections
import ./defects { Settings }
import ./drafts { DraftId }
import ./examples { Status }
import ./firm { add_defect, add_example, first_wording, give, give_in_draft, id_of, new_firm }
import ./forecasts { Effect }
import ./graders
import ./grading { Question }
import ./guide
import ./main { play }
import ./queue
import ./report
import ./retrials
import ./rewrites

type Person = ann | bo | cy | di | chief
type Topic = cracks | damp

// An example's place in the order in which they were written, which wraps around.
type Place = Int where 0 <= it <= 5

// ## The model

data Topical {
  panel: Int = 3,
  wording: Int = 1,
  is_archived: Bool = false,
  reworded_at: Int = 0,
  has_draft: Bool = false,

  // What the server called its latest draft, which a screen may still have after it has ended.
  draft_serial: Int = 0,
}

data Ballot { wording: Int, person: Person, level: Int }

data Case {
  id: Text,
  topic: Topic,
  author: Person,
  text: Text,
  ballots: List<Ballot> = [],
  is_closed: Bool = false,
  is_withdrawn: Bool = false,

  // These are moved to `ballots` if the draft is adopted, and thrown away if it's dropped.
  draft_ballots: List<Ballot> = [],
  is_draft_closed: Bool = false,
}

data Model { topics: List<Topical> = [Topical {}, Topical {}], cases: List<Case> = [] }

fn Model.wording(self, case: Case) -> Int { @topics[Int(case.topic)].wording }

fn Model.is_listed(self, case: Case) -> Bool {
  not case.is_withdrawn and not @topics[Int(case.topic)].is_archived
}

fn Model.listed(self) -> List<Case> { @cases.filter(case => @is_listed(case)) }

fn Model.closed(self, topic: Topic) -> List<Case> {
  @listed().filter(case => case.topic == topic and case.is_closed)
}

// Returns the grades under that wording, lowest first.
fn Case.levels(self, wording: Int) -> List<Int> {
  @ballots.filter(ballot => ballot.wording == wording).map(ballot => ballot.level).sorted()
}

fn Model.levels(self, case: Case) -> List<Int> { case.levels(@wording(case)) }

fn Model.has_graded(self, person: Person, case: Case) -> Bool {
  case.ballots.any(ballot => ballot.person == person and ballot.wording == @wording(case))
}

fn Model.may_grade(self, person: Person, case: Case) -> Bool {
  @is_listed(case)
    and not case.is_closed
    and case.author != person
    and not @has_graded(person, case)
}

fn Model.may_correct(self, person: Person, case: Case) -> Bool {
  @is_listed(case) and case.author == person and case.ballots.is_empty()
}

fn Model.may_withdraw(self, person: Person, case: Case) -> Bool {
  @may_correct(person, case) or (@is_listed(case) and person is :chief)
}

fn Model.missing_count(self, case: Case) -> Int {
  given = if case.is_closed { case.draft_levels() } else { @levels(case) }
  @topics[Int(case.topic)].panel - given.size
}

fn Model.is_agreed(self, case: Case) -> Bool { case.is_closed and Set.of(@levels(case)).size == 1 }

fn Model.status_for(self, person: Person, case: Case) -> Status {
  if @may_grade(person, case) { return :to_grade }
  if not case.is_closed { return :waiting }
  if @is_agreed(case) { :illustration } else { :disputed }
}

fn Model.is_in_draft(self, case: Case) -> Bool {
  @is_listed(case) and case.is_closed and @topics[Int(case.topic)].has_draft
}

fn Case.draft_levels(self) -> List<Int> { @draft_ballots.map(ballot => ballot.level).sorted() }

fn Case.shows_draft_to(self, person: Person) -> Bool {
  @is_draft_closed or @draft_ballots.any(ballot => ballot.person == person)
}

fn Model.may_grade_draft(self, person: Person, case: Case) -> Bool {
  @is_in_draft(case) and case.author != person and not case.shows_draft_to(person)
}

fn Model.effect(self, case: Case) -> Effect? {
  (was_agreed, from, levels) = (@is_agreed(case), Grade.all[@levels(case)[0]], case.draft_levels())
  if not case.is_draft_closed {
    return if was_agreed { :awaiting(from) } else { none }
  }

  if Set.of(levels).size > 1 {
    return if was_agreed { :lost(from) } else { none }
  }

  to = Grade.all[levels[0]]
  if not was_agreed { :gained(to) } else if from == to { :kept(to) } else { :moved(from, to) }
}

// Boundary 0 is between grades 0 and 1.
fn straddles(levels: [Int], boundary: Int) -> Bool {
  levels[0] <= boundary < levels[levels.size - 1]
}

// Returns its grades under the last earlier wording under which it had three.
fn Model.earlier_levels(self, case: Case) -> List<Int>? {
  rounds = List.filled_by(@wording(case) - 1, i => case.levels(i + 1))
  copy rounds.last_where(levels => levels.size >= 3)
}

// Returns her counts of minor, serious, critical, higher and lower, as the chief should get them.
fn Model.tally(self, person: Person) -> List<Int> {
  var counts = List.filled(5, 0)
  for case in @listed().filter(it => it.is_closed or @has_graded(:chief, it)) {
    current = case.ballots.filter(ballot => ballot.wording == @wording(case))
    hers = current.first_where(ballot => ballot.person == person) else continue
    others = current.filter(ballot => ballot.person != person).map(ballot => ballot.level)
    counts[hers.level] += 1
    if others.size >= 2 and Set.of(others).size == 1 and hers.level != others[0] {
      counts[if hers.level > others[0] { 3 } else { 4 }] += 1
    }
  }

  counts
}

// ## Making each move in both

type Grading =
  | one(Person, Place, Grade)
  | everyone(Place, [Grade; 5])
  | everyone_alike(Place, Grade)

type Change =
  | write(Person, Topic)
  | correct(Person, Place)
  | withdraw(Person, Place)
  | set_panel(Topic, is_large: Bool)
  | reword(Topic)
  | set_archived(Topic, Bool)

type DraftMove = start | adopt | drop

// `ids` are the defects'.
type Game { clients: List<TestClient>, ids: List<Text>, model: Model = Model {}, step: Int = 0 }

fn new_game() -> Game {
  firm = new_firm()
  ids: List<Text> = [copy firm.cracks, add_defect(firm.chief, "damp")]
  var game = Game { clients: [firm.ann, firm.bo, firm.cy, firm.di, firm.chief], ids }
  for i, author in Person.all { game.make(:write(author, Topic.all[i % 2])) }
  game
}

fn Game.client(self, person: Person) -> TestClient { copy @clients[Int(person)] }

fn definitions(wording: Int) -> Definitions {
  if wording == 1 {
    first_wording
  } else {
    Definitions { ..first_wording, minor: "Try {wording}." }
  }
}

// This comes from the model, so that it can be sent for an example that the server no longer shows.
fn Game.seen(self, case: Case) -> Seen<Question> {
  wording_number = @model.wording(case)
  Seen.of(Question {
    example_id: case.id,
    text: case.text,
    wording_number,
    definitions: definitions(wording_number),
  })
}

fn Game.grade(edit self, grading: Grading) {
  match grading {
    :one(person, place, grade) => @give(person, place, grade)
    :everyone(place, given) => for i, person in Person.all { @give(person, place, given[i]) }
    :everyone_alike(place, grade) => for person in Person.all { @give(person, place, grade) }
  }
}

// She tries it under the latest draft and under the current wording, and at most one is accepted.
fn Game.give(edit self, person: Person, place: Place, grade: Grade) {
  at = place % @model.cases.size
  case = copy @model.cases[at]
  @give_in_draft(person, at, grade)
  is_allowed = @model.may_grade(person, case)
  expect (@client(person).send(Server.grading.give(@seen(case), grade, "")) succeeds) == is_allowed
  if is_allowed {
    @model.cases[at].ballots.push(Ballot {
      wording: @model.wording(case),
      person,
      level: Int(grade),
    })

    @close_full()
  }
}

fn Game.give_in_draft(edit self, person: Person, at: Int, grade: Grade) {
  case = copy @model.cases[at]
  wording = @model.wording(case) + 1
  seen = Seen.of(Question {
    ..@seen(case).value,
    definitions: definitions(wording),
    draft_serial: @model.topics[Int(case.topic)].draft_serial,
  })

  is_allowed = @model.may_grade_draft(person, case)
  expect (@client(person).send(Server.grading.give(seen, grade, "")) succeeds) == is_allowed
  if is_allowed {
    @model.cases[at].draft_ballots.push(Ballot { wording, person, level: Int(grade) })
    @close_full()
  }
}

// Every draft of one wording has the same words, and so has the rewrite that may follow them.
fn Game.move_draft(edit self, topic: Topic, move: DraftMove) {
  @step += 1
  wait(1m)
  (chief, defect_id) = (@client(:chief), copy @ids[Int(topic)])
  Topical { wording, is_archived, has_draft, draft_serial, .. } = copy @model.topics[Int(topic)]
  seen = Seen.of(DraftId { defect_id, serial: draft_serial })
  rewrite = Edit.of(definitions(wording), definitions(wording + 1))
  is_accepted = match move {
    :start => chief.send(Server.drafts.start(defect_id, rewrite)) succeeds
    :adopt => chief.send(Server.drafts.adopt(seen)) succeeds
    :drop => chief.send(Server.drafts.drop(seen)) succeeds
  }

  expect is_accepted == (not is_archived and has_draft == (move != :start))
  if not is_accepted { return }
  edit topical = @model.topics[Int(topic)]
  topical.has_draft = move is :start
  if move is :start {
    topical.draft_serial =
      chief.send(Server.drafts.on_trial(defect_id))?.serial else panic("it has begun")
    return
  }

  if move is :adopt {
    (topical.wording, topical.reworded_at) = (wording + 1, @step)
  }

  for edit case in @model.cases {
    if case.topic != topic { continue }
    if move is :adopt {
      case.ballots.extend(case.draft_ballots)
      case.is_closed = case.is_draft_closed
    }

    case.draft_ballots.clear()
    case.is_draft_closed = false
  }
}

fn Game.close_full(edit self) {
  for at in 0..@model.cases.size {
    if @model.missing_count(@model.cases[at]) > 0 { continue }
    edit case = @model.cases[at]
    if case.is_closed { case.is_draft_closed = true } else { case.is_closed = true }
  }
}

fn Game.make(edit self, change: Change) {
  @step += 1
  wait(1m)
  (chief, text) = (@client(:chief), "Text {@step}.")
  match change {
    :write(author, topic) => if @model.topics[Int(topic)].is_archived {
      expect add_example(@client(author), @ids[Int(topic)], text) fails _
    } else {
      id = add_example(@client(author), @ids[Int(topic)], text)
      @model.cases.push(Case { id, topic, author, text })
    }
    :correct(person, place) => {
      at = place % @model.cases.size
      case = copy @model.cases[at]
      is_allowed = @model.may_correct(person, case)
      expect (@client(person)
          .send(Server.corrections.correct(case.id, Edit.of(case.text, text))) succeeds)
        == is_allowed
      if is_allowed { @model.cases[at].text = text }
    }
    :withdraw(person, place) => {
      at = place % @model.cases.size
      is_allowed = @model.may_withdraw(person, @model.cases[at])
      expect (@client(person).send(Server.corrections.withdraw(@seen(@model.cases[at]))) succeeds)
        == is_allowed
      if is_allowed { @model.cases[at].is_withdrawn = true }
    }
    :set_panel(topic, is_large) => {
      Topical { panel, is_archived, .. } = @model.topics[Int(topic)]
      saved = Settings { name: if topic is :cracks { "Cracks" } else { "damp" }, panel }
      typed = Settings { ..saved, panel: if is_large { 5 } else { 3 } }
      expect (chief.send(Server.defects.configure(@ids[Int(topic)], Edit.of(saved, typed))) fails _)
        == is_archived
      if not is_archived { @model.topics[Int(topic)].panel = typed.panel }
      @close_full()
    }
    :reword(topic) => {
      Topical { wording, is_archived, has_draft, .. } = @model.topics[Int(topic)]
      is_refused = is_archived or has_draft
      rewrite = Edit.of(definitions(wording), definitions(wording + 1))
      expect (chief.send(Server.rewrites.publish(@ids[Int(topic)], rewrite)) fails _) == is_refused
      if is_refused { return }
      @model.topics[Int(topic)].wording += 1
      @model.topics[Int(topic)].reworded_at = @step
      for edit case in @model.cases {
        if case.topic == topic { case.is_closed = false }
      }
    }
    :set_archived(topic, is_archived) => {
      chief.send(Server.archive.set_archived(@ids[Int(topic)], is_archived))
      @model.topics[Int(topic)].is_archived = is_archived
    }
  }
}

// ## Comparing what's shown

fn Game.compare_lists(self, person: Person) {
  (client, listed) = (@client(person), @model.listed())
  shown = client.send(Server.examples.list()).reversed()
  expect shown.map(it => it.id) == listed.map(case => case.id)
  for i, case in listed {
    levels = @model.levels(case)
    may_see = case.is_closed or @model.has_graded(person, case)
    expect shown[i].text == case.text and shown[i].is_mine == (case.author == person)
    expect shown[i].status == @model.status_for(person, case)
      and shown[i].grade_count == levels.size
    expect shown[i].grades.map(grade => Int(grade)).sorted() == if may_see { levels } else { [] }
  }

  waiting =
    listed.filter(case => @model.may_grade(person, case) or @model.may_grade_draft(person, case))
  expect client.send(Server.queue.list()).map(it => (it.id, it.is_draft))
    == waiting.sorted_by(case => @model.missing_count(case)).map(case => (case.id, case.is_closed))
}

fn Game.compare_draft_rounds(self, person: Person) {
  for case in @model.cases.filter(it => @model.is_in_draft(it)) {
    round = @client(person).send(Server.examples.one(case.id)).draft else panic("it has joined")
    expect round.summary.grade_count == case.draft_ballots.size
    expect round.votes.map(vote => Int(vote.grade)).sorted()
      == if case.shows_draft_to(person) { case.draft_levels() } else { [] }
  }
}

fn Model.in_guide(self) -> List<Topic> {
  Topic.all.filter(topic => not @topics[Int(topic)].is_archived)
}

fn Game.compare_guide(self, person: Person) {
  entries = @client(person).send(Server.guide.entries())
  expect entries.map(entry => entry.id) == @model.in_guide().map(topic => @ids[Int(topic)])
  for i, topic in @model.in_guide() {
    agreed = @model.closed(topic).filter(case => @model.is_agreed(case))
    expect entries[i].illustrations.map(it => (it.text, Int(it.grade), it.grade_count))
      == agreed.map(case => (case.text, @model.levels(case)[0], @model.levels(case).size))
  }
}

fn Game.compare_overview(self) {
  (overview, listed) = (@client(:chief).send(Server.report.overview()), @model.listed())
  expect overview.open_count == listed.count(case => not case.is_closed)
  expect overview.agreed_count == listed.count(case => @model.is_agreed(case))
  expect overview.disputed_count
    == listed.count(case => case.is_closed and not @model.is_agreed(case))

  var expected = List<(Text, Int, Int, Int)>()
  for topic in Topic.all {
    closed = @model.closed(topic)
    for boundary in 0..2 {
      split_count = closed.count(case => straddles(@model.levels(case), boundary))
      if split_count > 0 {
        expected.push((@ids[Int(topic)], boundary, split_count, closed.size))
      }
    }

    expect @client(:chief).send(Server.report.disputes(@ids[Int(topic)])).map(it => it.example_id)
      == closed.filter(case => not @model.is_agreed(case)).map(case => case.id)
  }

  // NOTES.md leaves the order of exact ties open.
  shown = overview.findings.map(
    it => (it.defect_id, Int(it.boundary), Int(it.split_count), Int(it.closed_count))
  )
  expect shown.sorted() == expected.sorted()
  scores = shown.map(
    ((_, _, split_count, closed_count)) => (split_count, split_count * 1000 / closed_count)
  )
  expect scores == scores.sorted().reversed()
}

fn Game.compare_retrials(self) {
  reworded = @model.in_guide().filter(topic => @model.topics[Int(topic)].wording > 1)
  latest_first = reworded.sorted_by(topic => -@model.topics[Int(topic)].reworded_at)
  shown = @client(:chief).send(Server.retrials.list())
  expect shown.map(it => it.defect_id) == latest_first.map(topic => @ids[Int(topic)])
  for i, topic in latest_first {
    retried = @model.closed(topic)
      .filter_map(case => some((try @model.earlier_levels(case), @model.levels(case))))
    pairs = retried.filter(((before, now)) => before.size == now.size)
    expect shown[i].compared_count == pairs.size
    expect shown[i].left_out_count == retried.size - pairs.size
    expect shown[i].open_count
      == @model.listed().count(case => case.topic == topic and not case.is_closed)
    for boundary in 0..2 {
      shift = shown[i].shifts[boundary]
      expect shift.before == pairs.count(((before, _)) => straddles(before, boundary))
      expect shift.now == pairs.count(((_, now)) => straddles(now, boundary))
    }
  }
}

fn Game.compare_forecasts(self) {
  drafting = @model.in_guide().filter(topic => @model.topics[Int(topic)].has_draft)
  shown = @client(:chief).send(Server.forecasts.list())
  expect shown.map(it => it.draft.defect_id) == drafting.map(topic => @ids[Int(topic)])
  for i, topic in drafting {
    joined = @model.closed(topic)
    closed = joined
      .filter(case => case.is_draft_closed)
      .map(case => (@model.levels(case), case.draft_levels()))
    pairs = closed.filter(((before, now)) => before.size == now.size)
    expect shown[i].closed_count == closed.size and shown[i].open_count == joined.size - closed.size
    expect shown[i].left_out_count == closed.size - pairs.size
    for boundary in 0..2 {
      shift = shown[i].shifts[boundary]
      expect shift.before == pairs.count(((before, _)) => straddles(before, boundary))
      expect shift.now == pairs.count(((_, now)) => straddles(now, boundary))
    }

    expect shown[i].affected.map(it => (it.example_id, it.effect))
      == joined.filter_map(case => some((case.id, try @model.effect(case))))
  }
}

fn Game.compare_tallies(self) {
  chief = @client(:chief)
  graded = Person.all.filter(person => @model.tally(person).sum() > 0)
  shown = chief.send(Server.graders.tallies())
  expect shown.size == graded.size
  for person in graded {
    got = shown.get(id_of(chief, person.name)) else panic("she has grades to count")
    expect @model.tally(person) == [got.minor, got.serious, got.critical, got.higher, got.lower]
  }
}

fn Game.compare(self) {
  for person in Person.all {
    @compare_lists(person)
    @compare_draft_rounds(person)
    @compare_guide(person)
  }

  @compare_overview()
  @compare_retrials()
  @compare_forecasts()
  @compare_tallies()
}

// If each kind of move were as likely as the others, few examples would close between changes.
data Spell { gradings: [Grading; 3], changes: [Change; 2] }

test "the lists, the guide and the chief's figures are what a plain model says" (spells: [Spell; 8])
    with scenarios {
  set_time_limit(5m)
  play(() => {
    var game = new_game()
    for spell in spells {
      for grading in spell.gradings { game.grade(grading) }
      game.compare()
      for change in spell.changes {
        game.make(change)
        game.compare()
      }
    }
  })
}

data DraftSpell { gradings: [Grading; 4], change: Change, topic: Topic, move: DraftMove }

// Most examples have closed at the start, and both defects have a draft.
test "they're what it says while drafts are tried, adopted and dropped" (
  first_grades: [[Grade; 5]; 4],
  spells: [DraftSpell; 6],
) with scenarios {
  set_time_limit(5m)
  play(() => {
    var game = new_game()
    for place in 0..4 {
      given = first_grades[place]
      game.grade(if place < 2 { :everyone(place, given) } else { :everyone_alike(place, given[0]) })
    }

    for topic in Topic.all { game.move_draft(topic, :start) }
    for spell in spells {
      for grading in spell.gradings { game.grade(grading) }
      game.make(spell.change)
      game.compare()
      game.move_draft(spell.topic, spell.move)
      game.compare()
    }
  })
}
