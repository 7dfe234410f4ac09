// Plays generated histories of one example against a small model of NOTES.md. It adds three things
// to model.tests. It compares what everyone is shown after each grade, and not after a batch. It
// asks for the example's own screen, and not the list. And its larger panel is four, which the firm
// can fill, so a round can close at a fourth grade.
import server/scenarios
import ../share/grades { Grade }
import ./examples { Status }
import ./firm { add_example, give, new_firm, rewrite, set_panel }
import ./main { play }

// Person 0 wrote the example.
type Person = Int where 0 <= it <= 4

// Only two grades are drawn, so that a panel often agrees.
type Move = grade(Person, is_minor: Bool) | set_panel(is_large: Bool) | reword

// If each kind of move were as likely as the others, few examples would close between rewrites.
data Spell { grades: [(Person, Bool); 6], last: Move }

fn moves_in(spell: Spell) -> List<Move> {
  spell.grades.map(((person, is_minor)) => Move.grade(person, is_minor)) + [spell.last]
}

// `votes` has only those under the current wording.
type Model { votes: Map<Int, Grade> = Map(), panel: Int = 3, is_closed: Bool = false }

fn Model.may_grade(self, person: Int) -> Bool {
  person != 0 and not @is_closed and not @votes.has(person)
}

fn Model.status_for(self, person: Int) -> Status {
  if @may_grade(person) { return :to_grade }
  if not @is_closed { return :waiting }
  if Set.of(@votes.values()).size == 1 { :illustration } else { :disputed }
}

fn Model.grades_for(self, person: Int) -> List<Grade> {
  if @is_closed or @votes.has(person) { @votes.values() } else { [] }
}

test "everyone is shown what a plain model says" (spells: [Spell; 3]) with scenarios {
  set_time_limit(5m)
  play(() => {
    firm = new_firm()
    people = [copy firm.ann, copy firm.bo, copy firm.cy, copy firm.di, copy firm.chief]
    id = add_example(firm.ann, firm.cracks)
    var model = Model {}
    for step, move in spells.flat_map(moves_in) {
      match move {
        :grade(person, is_minor) => {
          grade = if is_minor { Grade.minor } else { Grade.serious }
          expect (give(people[person], id, grade) fails _) != model.may_grade(person)
          if model.may_grade(person) { model.votes[person] = grade }
        }
        :set_panel(is_large) => {
          model.panel = if is_large { 4 } else { 3 }
          set_panel(firm.chief, firm.cracks, model.panel)
        }
        :reword => {
          rewrite(firm.chief, firm.cracks, "A crack of up to {step} mm.")
          model = Model { panel: model.panel }
        }
      }

      if model.votes.size >= model.panel { model.is_closed = true }
      for person, client in people {
        shown = client.send(Server.examples.one(id)).summary
        expect shown.status == model.status_for(person)
        expect shown.grades.sorted_by(it => Int(it))
          == model.grades_for(person).sorted_by(it => Int(it))
      }
    }
  })
}
