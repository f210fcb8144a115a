#!/bin/sh
# Releases and runs README.md's examples in a new project that adds the package. An importer's
# release checks generic code afresh, so it can fail while every proof here passes.
set -eu

. test/support/readme.sh

package=$PWD
work=$(mktemp -d)
trap 'rm -rf "$work"' EXIT
mkdir -p "$work/tally" "$work/program/src/saving"

# `stet add` would take over a minute to prove the `must` lines in src/, so this copy leaves them
# out. That code isn't generic, and `stet prove` covers it. slow/importer.sh adds the whole package.
cp package.stet tally.stet "$work/tally"
mkdir "$work/tally/src"
for module in src/*.stet; do sed '/^must /d' "$module" > "$work/tally/$module"; done

cd "$work/program"
cp "$package/package.stet" .
stet add "$work/tally" counts/tally
example 1 > src/main.stet
example 2 > src/saving/main.stet
stet needs src/saving/main.stet --fix  # A release has to list the file that it saves.
stet release
out/main > printed.txt
out/saving >> printed.txt
printf '%s\n' bo ann "1 at 1" "2 at 2" "cy is gone" "bo 4000" "ann 4000" | diff - printed.txt
