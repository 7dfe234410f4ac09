// What an example's grades come to. Each of these takes the user or her reader, so it gives nothing
// away while the grades are hidden from her.
import server/backend { User }
import server/private_rows
import ../share/boundaries { Boundary }
import ../share/grades { Grade, agreed_grade }
import ./access { RoundReader }
import ./account
import ./state { State }
import ./rounds { CurrentRound }

// Returns the grades that an example was given under one wording.
pub fn grades_under(db: State, reader: RoundReader) -> List<Grade> {
  spec id = reader.example_id
  claim result.size == db.votes.count_in(:under((id, reader.serial)))
  claim every grade: Grade {
    (every given in result { given == grade }) == are_all_for(db, id, reader.serial, grade)
  }

  claim every grade: Grade {
    result.has(grade) == is_any_for(db, id, reader.serial, grade)
  }

  given = reader.votes(db, (_, vote) => vote.grade)
  prove every grader_id: Text {
    if db.votes.row((id, reader.serial, grader_id)) is some(stored) {
      stored.read(private_rows.read_as(id)) is some(vote) and given.has(vote.grade)
    }
  }

  given
}

pub spec fn are_all_for(db: State, example_id: Text, serial: Int, grade: Grade) -> Bool {
  every grader_id: Text {
    if db.votes.row((example_id, serial, grader_id)) is some(stored) {
      stored.read(private_rows.read_as(example_id))?.grade == some(grade)
    }
  }
}

spec fn is_any_for(db: State, example_id: Text, serial: Int, grade: Grade) -> Bool {
  any grader_id: Text {
    db.votes.row((example_id, serial, grader_id)) is some(stored)
      and stored.read(private_rows.read_as(example_id))?.grade == some(grade)
  }
}

// Under that wording, the example has saved votes on both sides of the boundary.
pub spec fn is_split(db: State, example_id: Text, serial: Int, boundary: Boundary) -> Bool {
  has_minor = is_any_for(db, example_id, serial, :minor)
  has_serious = is_any_for(db, example_id, serial, :serious)
  has_critical = is_any_for(db, example_id, serial, :critical)
  match boundary {
    :minor_serious => has_minor and (has_serious or has_critical)
    :serious_critical => has_critical and (has_minor or has_serious)
  }
}

pub spec fn is_split_now(db: State, round: CurrentRound, boundary: Boundary) -> Bool {
  is_split(db, round.example_id, round.defect.wording.serial, boundary)
}

pub spec fn is_agreed(db: State, round: CurrentRound) -> Bool {
  any grade: Grade { has_closed_in_agreement(db, round.example_id, grade) }
}

// Returns an empty list while they're hidden from her.
pub fn visible_grades(db: State, user: User, example_id: Str, serial: Int) -> List<Grade> {
  reader = access.vote_reader(db, user, example_id, serial) else return []
  grades_under(db, reader)
}

// The same, under the current wording.
pub fn current_grades(db: State, user: User, round: CurrentRound) -> List<Grade> {
  claim if rounds.is_as_saved(db, round) and rounds.is_closed(round) {
    (agreed_grade(result) is not none) == is_agreed(db, round)
  }

  claim if rounds.is_as_saved(db, round) and rounds.is_closed(round) {
    every boundary: Boundary { boundary.splits(result) == is_split_now(db, round, boundary) }
  }

  visible_grades(db, user, round.example_id, round.serial())
}

// Returns the grade that this example illustrates in the guide, if it's an illustration. That's
// worked out each time, so there's no saved answer that a rewrite could leave behind.
pub fn illustrated_grade(db: State, user: User, round: CurrentRound) -> Grade? {
  claim if rounds.is_as_saved(db, round) {
    every grade: Grade {
      (result == some(grade)) == has_closed_in_agreement(db, round.example_id, grade)
    }
  }

  if round.is_open() { return none }
  agreed_grade(current_grades(db, user, round))
}

// The brief's rule, in terms of the saved rows. The example has closed under the current wording,
// with at least three votes, and each of those is for `grade`.
pub spec fn has_closed_in_agreement(db: State, example_id: Text, grade: Grade) -> Bool {
  db.examples.row(example_id) is some(example)
    and db.defects.row(example.defect_id) is some(defect)
    and example.closed_under >= defect.wording.serial
    and db.votes.count_in(:under((example_id, defect.wording.serial))) >= 3
    and are_all_for(db, example_id, defect.wording.serial, grade)
}

pub data ShownVote { key grader_id: Text, grader: Text, is_mine: Bool, grade: Grade, reason: Text }

// The votes of an example's round under one wording.
pub data RoundVotes { key wording_number: Int, votes: List<ShownVote> }

// Knowing who wrote an example could sway its graders, so that's hidden along with the grades.
// `rounds` has the newest wording first.
pub data Results { author: Text, rounds: List<RoundVotes> }

pub fn in_full(db: State, user: User, round: CurrentRound) -> Results? {
  _ = try access.vote_reader(db, user, round.example_id, round.serial())
  by_wording = access.wordings(db, round.example.defect_id, round.defect)
    .map(wording => RoundVotes {
      wording_number: wording.number,
      votes: shown_votes(db, user, round.example_id, wording.serial)
        else panic("she may see every wording's"),
    })

  Results {
    author: account.name_of(db, round.example.author_id),
    rounds: by_wording.filter(it => not it.votes.is_empty()),
  }
}

// Returns none if they're hidden from her.
pub fn shown_votes(db: State, user: User, example_id: Str, serial: Int) -> List<ShownVote>? {
  reader = try access.vote_reader(db, user, example_id, serial)
  votes = reader.votes(db, (grader_id, vote) => {
    grader = account.name_of(db, grader_id)
    ShownVote {
      grader_id,
      grader,
      is_mine: grader_id == user.id,
      grade: vote.grade,
      reason: vote.reason,
    }
  })

  votes.sorted_by(vote => vote.grader)
}
