#!/bin/sh
# Runs the demo on made-up records.
set -e

work=$(mktemp -d)
trap 'rm -rf "$work"' EXIT

stet build demo/make_records.stet -o "$work/make_records"
stet build demo/main.stet -o "$work/demo"
"$work/make_records" "$work/records"
"$work/demo" "$work/records" > "$work/output"

diff - "$work/output" <<'END'
harbor, 8 km at 18 GHz, vertical
  99.9% needs 6.0 dB
  99.99% needs 15.5 dB
  99.999% needs 30.0 dB
  25 dB gives at least 99.998%
rainforest, 8 km at 18 GHz, vertical
  99.9% needs 13.0 dB
  99.99% needs 34.0 dB
  99.999% needs 67.5 dB
  25 dB gives at least 99.9776%
END

# The demo stops at the first site that's refused, so it prints only harbor's five lines.
printf 'time,rate_mm_h\nsoon,0\n' > "$work/records/inlet.csv"
status=0
"$work/demo" "$work/records" > "$work/stopped" 2> "$work/errors" || status=$?
[ "$status" = 1 ]
head -n 5 "$work/output" | diff - "$work/stopped"
reason="the time on line 2 (\"soon\") isn't an RFC 3339 timestamp"
grep -F "the records for the site inlet are invalid: $reason" "$work/errors"
