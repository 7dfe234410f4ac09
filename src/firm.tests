// The helpers that scenes share. One that only a single file needs stays in that file.
//
// `Server.FILE.NAME(…)` makes the call that the page would. A client's `send` sends it and returns
// the result, or fails as it would on the page. `post_call` returns the whole reply.
import calls { Edit, ExportCall, Seen }
import test_tabs { BrowserTab }
import server/scenarios {
  Checkpoint, TestClient, anonymous, as_user, becomes_true, checkpoint, last_as_reply,
}
import ../share/grades { Definitions, Grade, Panel }
import ./account
import ./corrections
import ./defects { Settings }
import ./drafts { DraftId }
import ./examples
import ./grading { Question }
import ./guide
import ./people
import ./queue
import ./reset
import ./rewrites
import ./roles { Role }

// ## People

// A login is what comes before "@example.com". The settings in `play` add the chief, as "chief".
pub fn signed_in(login: Str) -> TestClient {
  signing_in = Server.account.sign_in("{login}@example.com", "a-password")
  as_user(login).with_login(anonymous().post_call(signing_in))
}

pub fn sign_in_by_form(tab: BrowserTab, login: Str, password: Str) {
  tab.type("Email", "{login}@example.com")
  tab.type("Password", password)
  tab.click("Sign in")
}

// Returns the code in the link that's mailed. Her login is her name, unless another is given.
pub fn invite(chief: TestClient, name: Str, role: Role = :inspector, login: Str? = none) -> Text {
  (since, mailbox) = (checkpoint(), (login else name).lower_ascii())
  chief.send(Server.people.invite(name, "{mailbox}@example.com", role))
  mailed_code(mailbox, since)
}

// Returns the code in the newest mail to her, which starts with a link that ends in it.
pub fn mailed_code(login: Str, since: Checkpoint) -> Text {
  to_her: Text = "MAIL {login}@example.com"
  expect becomes_true(20s, () => not since.outgoing_calls(to_her).is_empty())
  line = copy last_as_reply(since.outgoing_calls(to_her)).body.lines()[0]
  Text(line.cut('#').1 else panic("the link has no code"))
}

// Uses a mailed link, which is also how an invitation is accepted.
pub fn choose_password(code: Str) {
  anonymous().send(Server.reset.set_password(code, "a-password"))
}

// Has the chief invite her, and returns her signed in, with her account's id.
pub fn joined_with_id(name: Str, role: Role = :inspector) -> (TestClient, Text) {
  (chief, login) = (signed_in("chief"), name.lower_ascii())
  choose_password(invite(chief, name, role))
  (signed_in(login), id_of(chief, login))
}

pub fn joined(name: Str, role: Role = :inspector) -> TestClient { joined_with_id(name, role).0 }

pub fn id_of(chief: TestClient, login: Str) -> Text {
  everyone = chief.send(Server.people.list())
  copy (everyone.first_where(it => it.email == "{login}@example.com") else panic("not listed")).id
}

pub fn all_names(chief: TestClient) -> List<Text> {
  chief.send(Server.people.list()).map(person => person.name).sorted()
}

pub fn rename(person: TestClient, name: Str) {
  current = person.send(Server.account.me()).name
  _ = person.send(Server.account.rename(Edit.of(current, name)))
}

// ## The guide and its examples

pub const first_wording = Definitions {
  minor: "A hairline crack.",
  serious: "A crack that lets water in.",
  critical: "A crack that is still moving.",
}

// Returns the defect's id.
pub fn add_defect(chief: TestClient, name: Str, panel: Panel = 3) -> Text {
  chief.send(Server.defects.add(Settings { name, panel }, first_wording))
}

// A chief and four inspectors, whose guide has one defect. `cracks` is its id.
pub data Firm {
  chief: TestClient,
  ann: TestClient,
  bo: TestClient,
  cy: TestClient,
  di: TestClient,
  cracks: Text,
}

pub fn new_firm(panel: Panel = 3) -> Firm {
  chief = signed_in("chief")
  cracks = add_defect(chief, "Cracks", panel)
  Firm { chief, ann: joined("Ann"), bo: joined("Bo"), cy: joined("Cy"), di: joined("Di"), cracks }
}

// Returns the example's id.
pub fn add_example(author: TestClient, defect_id: Str, text: Str = "A crack over a door.") -> Text {
  author.send(Server.examples.add(defect_id, text))
}

pub fn question(reader: TestClient, id: Str) -> Question {
  reader.send(Server.examples.one(id)).question
}

pub fn correct_as(user: TestClient, id: Str, text: Str) {
  _ = user.send(Server.corrections.correct(id, Edit.of(question(user, id).text, text)))
}

pub fn withdraw_as(user: TestClient, id: Str) {
  user.send(Server.corrections.withdraw(Seen.of(question(user, id))))
}

// Has her read the example, and returns the call that would grade it.
pub fn giving(grader: TestClient, id: Str, grade: Grade, reason: Str = "") -> ExportCall<()> {
  Server.grading.give(Seen.of(question(grader, id)), grade, reason)
}

pub fn give(grader: TestClient, id: Str, grade: Grade, reason: Str = "") {
  grader.send(giving(grader, id, grade, reason))
}

// Has Bo, Cy, Di and then the chief give these grades, as far as there are any.
pub fn Firm.grade(self, id: Str, given: [Grade]) {
  graders = [copy @bo, copy @cy, copy @di, copy @chief]
  for i, grade in given { give(graders[i], id, grade) }
}

// Has Ann write an example and the others grade it, and returns its id.
pub fn Firm.try_example(self, defect_id: Str, text: Str, given: [Grade]) -> Text {
  id = add_example(@ann, defect_id, text)
  @grade(id, given)
  id
}

// Publishes a wording that has a new definition of minor.
pub fn rewrite(chief: TestClient, defect_id: Str, minor: Str) {
  current = chief.send(Server.guide.entry(defect_id)).definitions
  _ = chief.send(Server.rewrites.publish(defect_id, Edit.of(current, Definitions {
    ..current,
    minor,
  })))
}

pub fn set_panel(chief: TestClient, defect_id: Str, panel: Panel) {
  entry = chief.send(Server.guide.entry(defect_id))
  saved = Settings { name: entry.name, panel: entry.panel }
  _ = chief.send(Server.defects.configure(defect_id, Edit.of(saved, Settings { ..saved, panel })))
}

// ## Drafts

// Starts a draft that has a new definition of minor, and returns it as a screen would have it.
pub fn start_draft(
  chief: TestClient,
  defect_id: Str,
  minor: Str = "A faint crack.",
) -> Seen<DraftId> {
  current = chief.send(Server.guide.entry(defect_id)).definitions
  change = Edit.of(current, Definitions { ..current, minor })
  _ = chief.send(Server.drafts.start(defect_id, change))
  Seen.of(chief.send(Server.drafts.on_trial(defect_id)) else panic("it has just been started"))
}

// Has her read the example under its draft, and returns the call that would grade it.
pub fn giving_in_draft(
  grader: TestClient,
  id: Str,
  grade: Grade,
  reason: Str = "",
) -> ExportCall<()> {
  Server.grading.give(Seen.of(grader.send(Server.examples.under_draft(id)).question), grade, reason)
}

pub fn give_in_draft(grader: TestClient, id: Str, grade: Grade, reason: Str = "") {
  grader.send(giving_in_draft(grader, id, grade, reason))
}

pub fn Firm.grade_in_draft(self, id: Str, given: [Grade]) {
  graders = [copy @bo, copy @cy, copy @di, copy @chief]
  for i, grade in given { give_in_draft(graders[i], id, grade) }
}

// The ids of six examples, whose texts are "A" to "F", and the draft that they're tried under.
pub data Drafted { a: Text, b: Text, c: Text, d: Text, e: Text, f: Text, draft: Seen<DraftId> }

pub fn Firm.draft_with_six_examples(self) -> Drafted {
  Drafted {
    a: @try_example(@cracks, "A", [:minor, :minor, :minor]),
    b: @try_example(@cracks, "B", [:minor, :minor, :serious]),
    c: @try_example(@cracks, "C", [:critical, :critical, :critical]),
    d: @try_example(@cracks, "D", [:serious, :serious, :serious]),
    e: @try_example(@cracks, "E", [:minor, :minor, :minor]),
    f: @try_example(@cracks, "F", [:minor]),
    draft: start_draft(@chief, @cracks),
  }
}

// Adopting would then keep A, gain B, move C and lose D, and E awaits grades.
pub fn Firm.hold_trial(self, six: Drafted) {
  @grade_in_draft(six.a, [:minor, :minor, :minor])
  @grade_in_draft(six.b, [:serious, :serious, :serious])
  @grade_in_draft(six.c, [:serious, :serious, :serious])
  @grade_in_draft(six.d, [:serious, :serious, :critical])
  give_in_draft(@bo, six.e, :serious, "Too wide.")
}

// Returns her queue, as in ["F", "A (draft)"].
pub fn to_grade(grader: TestClient) -> List<Text> {
  grader.send(Server.queue.list())
    .map(it => if it.is_draft { "{it.text} (draft)" } else { it.text })
}

// Returns the number of Cracks' wording and its illustrations, as in (1, ["A minor"]).
pub fn Firm.in_guide(self) -> (Int, List<Text>) {
  entry = @ann.send(Server.guide.entry(@cracks))
  (entry.wording_number, entry.illustrations.map(it => "{it.text} {it.grade.name}"))
}
