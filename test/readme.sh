#!/bin/sh
# Follows README.md's steps in order, in a copy of the package that has no records.
set -e

work=$(mktemp -d)
trap 'rm -rf "$work"' EXIT

mkdir "$work/rainvault"
cp -R ./*.stet demo proofs "$work/rainvault"

# A block of sh is run, one of Stet is saved, and one of text is what the last `stet run` printed.
awk '
  /^```$/ { if (kind != "sh") print "END"; kind = ""; next }
  /^```/ { kind = substr($0, 4) }
  $0 == "```sh" { next }
  $0 == "```stet" { print "cat > src/main.stet <<\\END"; next }
  $0 == "```text" { print "diff - printed <<\\END"; next }
  kind == "sh" && $0 == "stet run" { print "stet run > printed"; next }
  kind != "" { print }
' README.md > "$work/steps.sh"

# Both examples have to have been found.
[ "$(grep -c '^diff' "$work/steps.sh")" = 2 ]

cd "$work/rainvault"
sh -e ../steps.sh
