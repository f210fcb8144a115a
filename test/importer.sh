#!/bin/sh
# Releases and runs README.md's example as a new program that adds the package. An importer's
# release checks generic code afresh, so it can fail while every proof here passes.
set -eu

package=$PWD
work=$(mktemp -d)
trap 'rm -rf "$work"' EXIT
mkdir -p "$work/tally" "$work/program/src"

# `stet add` would take over a minute to prove the `must` lines in src/, so this copy leaves them
# out. That code isn't generic, and `stet prove` covers it. slow/importer.sh adds the whole package.
cp package.stet tally.stet "$work/tally"
mkdir "$work/tally/src"
for module in src/*.stet; do sed '/^must /d' "$module" > "$work/tally/$module"; done

cd "$work/program"
cp "$package/package.stet" .
stet add "$work/tally" counts/tally
sed -n '/^```stet$/,/^```$/p' "$package/README.md" | sed '/^```/d' > src/main.stet
stet release
out/main > printed.txt
printf '%s\n' bo ann "1 at 1" "2 at 2" "cy is gone" | diff - printed.txt
