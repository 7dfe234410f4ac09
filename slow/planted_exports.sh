#!/bin/sh
# Adds exports that nobody has proved anything about to a copy of the project, and fails unless the
# checks refuse each of them. It takes a few minutes, so the gate doesn't run it.
set -eu
cd "$(dirname "$0")/.."
copy=$(mktemp -d)
trap 'rm -rf "$copy"' EXIT
git checkout-index --all --prefix="$copy/"
cd "$copy"

cat > src/guesses.stet <<'END'
import server/backend { User }
import server/private_rows { Private }
import ../share/grades { Grade }
import ./state { State, Vote }

export query has_vote(_user: User, db: State, id: Text, grade: Grade) -> Bool {
  db.votes.all().values().any(vote => vote == Private(id, Vote { grade, reason: "Too wide." }))
}

export mutation do_nothing(_user: User, edit _db: State) {}
END

# Adds a line after the first one that matches.
add_line() { sed -i "0,/$2/{/$2/a\\
$3
}" "$1"; }

add_line src/routes.stet '^import .\/guide$' 'import ./guesses'
add_line src/routes.stet 'guide.add_routes' '  guesses.add_routes(edit router)'
stet check --fix > /dev/null

if stet test > test.log 2>&1; then
  echo "FAILED: the tests pass with has_vote and do_nothing served."
  exit 1
fi

for name in has_vote do_nothing; do
  if ! grep -q "left: .*/_calls/guesses/$name" test.log; then
    cat test.log
    echo "FAILED: the tests don't name $name."
    exit 1
  fi
done

echo "The checks refuse each planted export."
