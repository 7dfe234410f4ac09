#!/bin/sh
# Adds exports that nobody has proved anything about to a copy of the project, and fails unless the
# checks refuse each of them. It runs all the tests again, so the gate leaves it out.
set -eu
cd "$(dirname "$0")/.."
copy=$(mktemp -d)
trap 'rm -rf "$copy"' EXIT
git checkout-index --all --prefix="$copy/"
cd "$copy"

cat > src/guesses.stet <<'END'
import server/backend { User }
import server/private_rows { Private }
import ../share/grades { Grade }
import ./state { State, Vote }

export query has_vote(_user: User, db: State, id: Text, grade: Grade) -> Bool {
  db.votes.all().values().any(vote => vote == Private(id, Vote { grade, reason: "Too wide." }))
}

export mutation do_nothing(_user: User, edit _db: State) {}
END

# Adds a line after the first one that matches.
add_line() { sed -i "0,/$2/{/$2/a\\
$3
}" "$1"; }

add_line src/routes.stet '^import .\/guide$' 'import ./guesses'
add_line src/routes.stet 'guide.add_routes' '  guesses.add_routes(edit router)'
stet check --fix > /dev/null

if stet test > test.log 2>&1; then
  echo "FAILED: the tests pass with has_vote and do_nothing served."
  exit 1
fi

for name in has_vote do_nothing; do
  if ! grep -q "left: .*/_calls/guesses/$name" test.log; then
    cat test.log
    echo "FAILED: the tests don't name $name."
    exit 1
  fi
done

# Giving has_vote its case mustn't help, since it's a real leak.
add_line src/secrecy.stet '^import .\/guide$' 'import ./guesses'
add_line src/secrecy.stet '| account_me$' '  | guesses_has_vote'
add_line src/secrecy.stet ':account_me =>' \
  '    :guesses_has_vote => are_alike(a, b, db => guesses.has_vote(user, db, given.id, given.grade))'
stet check --fix > /dev/null

if stet prove hidden_votes_change_no_reply > prove.log 2>&1 \
  || ! grep -q '^src/secrecy.stet:.*\(not proved\|is false\|is broken\)' prove.log; then
  cat prove.log
  echo "FAILED: the proof doesn't refuse has_vote."
  exit 1
fi

echo "The checks refuse each planted export."
