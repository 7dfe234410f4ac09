// Opens stores that earlier releases saved.
import calls { Edit, Seen }
import test_tabs
import server/scenarios { kill, start }
import ./defects { Settings }
import ./drafts
import ./examples
import ./firm {
  Firm, correct_as, give, question, rename, rewrite, set_panel, start_draft, to_grade,
}
import ./guide
import ./main { play_on }
import ./names { signed_in_afresh }
import ./retrials

with scenarios

// ## From before there were drafts

const old_header: [u8] = embed "../test/before_drafts/state.0"
const old_log: [u8] = embed "../test/before_drafts/state.1"
const old_end: [u8] = embed "../test/before_drafts/state.end"

// Cracks is in wording 2. "Thin." was disputed under wording 1 and is now agreed, and "Wide." was
// agreed and now has only Bo's grade.
fn play_old_firm(scene: fn(Firm)) {
  play_on(
    [("data/state.0", old_header), ("data/state.1", old_log), ("data/state.end", old_end)],
    () => {
      chief = signed_in_afresh("chief")
      cracks = copy chief.send(Server.guide.entries())[0].id
      scene(Firm {
        chief,
        ann: signed_in_afresh("ann"),
        bo: signed_in_afresh("bo"),
        cy: signed_in_afresh("cy"),
        di: signed_in_afresh("di"),
        cracks,
      })
    },
  )
}

test "grades that were saved before there were drafts stay with their wordings" {
  play_old_firm(firm => {
    entry = firm.ann.send(Server.guide.entry(firm.cracks))
    expect entry.wording_number == 2 and entry.illustrations.map(it => it.text) == ["Thin."]
    shift = firm.chief.send(Server.retrials.list())[0].shifts[0]
    expect shift.before == 1 and shift.now == 0

    wide = copy firm.ann.send(Server.examples.list())[0].id
    expect give(firm.bo, wide, :minor) fails e and e.kind is :forbidden
    give(firm.cy, wide, :minor)
    kill()
    start([])
    shown = firm.cy.send(Server.examples.one(wide)).results else panic("she has graded it")
    expect shown.rounds.map(round => (round.wording_number, round.votes.map(vote => vote.grade)))
      == [(2, [:critical, :minor]), (1, [:serious, :serious, :serious])]
  })
}

test "a draft can be tried on them, and adopted" {
  play_old_firm(firm => {
    draft = start_draft(firm.chief, firm.cracks)
    expect to_grade(firm.cy) == ["Wide.", "Thin. (draft)"]
    firm.grade_in_draft(firm.ann.send(Server.examples.list())[1].id, [:serious, :serious, :serious])
    expect firm.in_guide() == (2, ["Thin. minor"])
    firm.chief.send(Server.drafts.adopt(draft))
    expect firm.in_guide() == (3, ["Thin. serious"])
  })
}

// ## From before invitations had senders, and while blank characters passed for text

const blanks_header: [u8] = embed "../test/blank_texts/state.0"
const blanks_log: [u8] = embed "../test/blank_texts/state.1"
const blanks_end: [u8] = embed "../test/blank_texts/state.end"

// Xa is a second chief, and has invited Yo. Bo's name and Ann's example of Cracks are each only a
// soft hyphen, and so are a second defect's name and its Critical. Di is "Cy" and a third defect is
// "Cracks", each followed by U+FFFC. That defect's draft only adds U+2800 to Minor.
pub fn play_before_blanks(scene: fn()) {
  play_on(
    [("data/state.0", blanks_header), ("data/state.1", blanks_log), ("data/state.end", blanks_end)],
    scene,
  )
}

test "someone whose saved name is blank can grade a blank example, and take a proper name"
    with test_tabs {
  play_before_blanks(() => {
    tab = signed_in_afresh("bo").open_tab("/grade")
    tab.click("Start grading")
    tab.click("Minor")
    tab.click("Give my final grade")
    expect tab.is_visible("1 of 3 grades in")
    tab.visit("/account")
    tab.type("The name beside your grades", "Bo")
    tab.click("Change name")
    tab.reload()
    expect tab.value("The name beside your grades") == "Bo"
  })
}

test "the other texts that were saved blank, or that now read alike, still work" {
  play_before_blanks(() => {
    (chief, ann, di) = (signed_in_afresh("chief"), signed_in_afresh("ann"), signed_in_afresh("di"))
    example = copy ann.send(Server.examples.list())[0].id
    expect question(ann, example).text == "\u{ad}"
    correct_as(ann, example, "A 2 mm crack.")
    give(di, example, :minor)
    rename(di, "Di")

    entries = chief.send(Server.guide.entries())
    expect entries.map(entry => entry.name) == ["\u{ad}", "Cracks", "Cracks\u{fffc}"]
    (nameless, twin) = (copy entries[0].id, copy entries[2].id)
    for id in [nameless, twin] { set_panel(chief, id, 4) }
    rewrite(chief, nameless, "A stain.")
    naming = Edit.of(Settings { name: "\u{ad}", panel: 4 }, Settings { name: "Damp", panel: 4 })
    _ = chief.send(Server.defects.configure(nameless, naming))

    draft = Seen.of(chief.send(Server.drafts.on_trial(twin)) else panic("it was saved with one"))
    expect chief.send(Server.drafts.adopt(draft)) fails e
      and e.message.starts_with("That's the same wording.")
    chief.send(Server.drafts.drop(draft))
  })
}
