#!/bin/sh
# Adds the package to a new program as README.md says to, releases that program and runs it. An
# importer's release checks generic code afresh, so it can fail while every proof here passes.
set -eu

. test/support/readme.sh

package=$PWD
program=$(mktemp -d)
trap 'rm -rf "$program"' EXIT
cd "$program"
mkdir src
cp "$package/package.stet" .
stet add "$package" counts/tally

# The program begins with README.md's first example. A release only checks the code that's reached,
# so it goes on to make every call, with a key type of its own.
example 1 | sed 's/^fn main()/fn run_example()/' > src/main.stet

cat >> src/main.stet <<'END'

data Client { host: Text, socket: u16 }

fn main() {
  run_example()

  a = Client { host: "ann", socket: 1 }
  b = Client { host: "ann", socket: 2 }
  c = Client { host: "bo", socket: 1 }
  var tally = Tally<Client>.new()
  for client in [a, a, a, b, b, c] { tally.increment(client) }
  var restored = Tally<Client>.new()
  restored.raise_batch(tally.standings().list())
  restored.merge(tally)
  answers = [
    restored.raise(c, 5) == 7 and restored.lower(a, 2) == 4,
    restored.standings().list() == [(c, 7), (b, 4), (a, 4)],
    restored.halve().is_empty() and restored.halve().is_empty() and restored.halve() == [c, b, a],
    tally.decrement(a) == 2 and tally.count(a) == 2 and tally.size() == 3,
    tally.highest() == 2 and tally.lowest() == 1 and tally.size_at(2) == 2,
    tally.leaders().list() == [b, a] and tally.laggards().first() == c,
    tally.keys_at(1).list() == [c],
    tally.ascending().map(bucket => (bucket.count, bucket.size)) == [(1, 1), (2, 2)],
    tally.descending().map(bucket => bucket.keys().count()) == [2, 1],
    tally.remove(b) == 2 and tally.lower_all(2) == [c, a] and tally.is_empty(),
  ]

  Console.print(if answers.has(false) { "{answers}" } else { "all right" })
}
END

stet release
out/main > printed.txt
printf '%s\n' bo ann "1 at 1" "2 at 2" "cy is gone" "all right" | diff - printed.txt
