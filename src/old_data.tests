// Opens stores that earlier releases saved.
import calls { Edit, Seen }
import test_tabs
import server/scenarios { TestClient, anonymous, checkpoint, kill, start }
import ./defects { Settings }
import ./drafts
import ./examples
import ./firm {
  Firm, all_names, choose_password, correct_as, give, id_of, invite, mailed_code, question, rename,
  rewrite, set_panel, signed_in, start_draft, to_grade,
}
import ./graders
import ./guide
import ./main { play_on }
import ./people
import ./reset
import ./retrials

with scenarios

// Each folder in test/ is one store.
const two_named_cy = embed "../test/two_named_cy/"
const before_drafts = embed "../test/before_drafts/"
const blank_texts = embed "../test/blank_texts/"

fn play_on_store(files: [(Str, [u8])], scene: fn()) {
  paths = files.map(((name, _)) => "data/{name}")
  var on_disk = List<(Str, [u8])>()
  for i, (_, bytes) in files { on_disk.push((paths[i], bytes)) }
  play_on(on_disk, scene)
}

// A scene can't check a password that the real server saved, so she chooses it again.
fn signed_in_afresh(login: Str) -> TestClient {
  since = checkpoint()
  anonymous().send(Server.reset.send_link("{login}@example.com"))
  choose_password(mailed_code(login, since))
  signed_in(login)
}

// ## From before names had to differ

// Bo has renamed herself "Cy", and Ann has written one example of Cracks.
test "two people who were saved with one name can both grade, and either can change it" {
  play_on_store(two_named_cy, () => {
    twins = [signed_in_afresh("bo"), signed_in_afresh("cy")]
    id = copy twins[0].send(Server.examples.list())[0].id
    for twin in twins { give(twin, id, :minor) }
    shown = twins[0].send(Server.examples.one(id)).results else panic("she has graded it")
    expect shown.rounds[0].votes.map(vote => vote.grader) == ["Cy", "Cy"]

    chief = signed_in_afresh("chief")
    give(chief, id, :serious)
    tallies = chief.send(Server.graders.tallies())
    for login in ["bo", "cy"] { expect tallies.get(id_of(chief, login))?.minor == 1 }

    leaver = twins[each(0, 1)]
    for name in ["CY", "Cy B"] { rename(leaver, name) }
    expect rename(leaver, "Cy") fails e and e.message == "Someone else already has that name."
  })
}

// ## From before there were drafts

// Cracks is in wording 2. "Thin." was disputed under wording 1 and is now agreed, and "Wide." was
// agreed and now has only Bo's grade.
fn play_old_firm(scene: fn(Firm)) {
  play_on_store(before_drafts, () => {
    chief = signed_in_afresh("chief")
    cracks = copy chief.send(Server.guide.entries())[0].id
    scene(Firm {
      chief,
      ann: signed_in_afresh("ann"),
      bo: signed_in_afresh("bo"),
      cy: signed_in_afresh("cy"),
      di: signed_in_afresh("di"),
      cracks,
    })
  })
}

test "grades that were saved before there were drafts stay with their wordings" {
  play_old_firm(firm => {
    entry = firm.ann.send(Server.guide.entry(firm.cracks))
    expect entry.wording_number == 2 and entry.illustrations.map(it => it.text) == ["Thin."]
    shift = firm.chief.send(Server.retrials.list())[0].shifts[0]
    expect shift.before == 1 and shift.now == 0

    wide = copy firm.ann.send(Server.examples.list())[0].id
    expect give(firm.bo, wide, :minor) fails e and e.kind is :forbidden
    give(firm.cy, wide, :minor)
    kill()
    start([])
    shown = firm.cy.send(Server.examples.one(wide)).results else panic("she has graded it")
    expect shown.rounds.map(round => (round.wording_number, round.votes.map(vote => vote.grade)))
      == [(2, [:critical, :minor]), (1, [:serious, :serious, :serious])]
  })
}

test "a draft can be tried on them, and adopted" {
  play_old_firm(firm => {
    draft = start_draft(firm.chief, firm.cracks)
    expect to_grade(firm.cy) == ["Wide.", "Thin. (draft)"]
    firm.grade_in_draft(firm.ann.send(Server.examples.list())[1].id, [:serious, :serious, :serious])
    expect firm.in_guide() == (2, ["Thin. minor"])
    firm.chief.send(Server.drafts.adopt(draft))
    expect firm.in_guide() == (3, ["Thin. serious"])
  })
}

// ## From before invitations had senders, and while blank characters passed for text

// Xa is a second chief, and has invited Yo. Bo's name and Ann's example of Cracks are each only a
// soft hyphen, and so are a second defect's name and its Critical. Di is "Cy" and a third defect is
// "Cracks", each followed by U+FFFC. That defect's draft only adds U+2800 to Minor.

test "an invitation from before senders were recorded stays, until someone sends it again" {
  play_on_store(blank_texts, () => {
    (first, xa) = (signed_in_afresh("chief"), signed_in_afresh("xa"))
    is_sent_again = each(false, true)
    if is_sent_again { _ = invite(xa, "Yo") }
    expect first.send(Server.people.set_disabled(id_of(first, "xa"), true)) == Int(is_sent_again)
    expect all_names(first).has("Yo") == not is_sent_again
  })
}

test "someone whose saved name is blank can grade a blank example, and take a proper name"
    with test_tabs {
  play_on_store(blank_texts, () => {
    tab = signed_in_afresh("bo").open_tab("/grade")
    tab.click("Start grading")
    tab.click("Minor")
    tab.click("Give my final grade")
    expect tab.is_visible("1 of 3 grades in")
    tab.visit("/account")
    tab.type("The name beside your grades", "Bo")
    tab.click("Change name")
    tab.reload()
    expect tab.value("The name beside your grades") == "Bo"
  })
}

test "the other texts that were saved blank, or that now read alike, still work" {
  play_on_store(blank_texts, () => {
    (chief, ann, di) = (signed_in_afresh("chief"), signed_in_afresh("ann"), signed_in_afresh("di"))
    example = copy ann.send(Server.examples.list())[0].id
    expect question(ann, example).text == "\u{ad}"
    correct_as(ann, example, "A 2 mm crack.")
    give(di, example, :minor)
    rename(di, "Di")

    entries = chief.send(Server.guide.entries())
    expect entries.map(entry => entry.name) == ["\u{ad}", "Cracks", "Cracks\u{fffc}"]
    (nameless, twin) = (copy entries[0].id, copy entries[2].id)
    for id in [nameless, twin] { set_panel(chief, id, 4) }
    rewrite(chief, nameless, "A stain.")
    naming = Edit.of(Settings { name: "\u{ad}", panel: 4 }, Settings { name: "Damp", panel: 4 })
    _ = chief.send(Server.defects.configure(nameless, naming))

    draft = Seen.of(chief.send(Server.drafts.on_trial(twin)) else panic("it was saved with one"))
    expect chief.send(Server.drafts.adopt(draft)) fails e
      and e.message.starts_with("That's the same wording.")
    chief.send(Server.drafts.drop(draft))
  })
}
