#!/bin/sh
# Adds the package to another project, which can ask a site questions but can't look inside it.
set -e

package=$PWD
work=$(mktemp -d)
trap 'rm -rf "$work"' EXIT
cd "$work"

mkdir src
head -n 1 "$package/package.stet" > package.stet
stet add "$package" firm/rainvault
echo "  may use files.read" >> package.stet

# Builds a program that holds a site and runs one statement.
build_with() {
  cat > src/main.stet <<END
import grants
import firm/rainvault

fn main() {
  site = rainvault.load_site(grants.readable("records"), "harbor")
  $1
}
END
  stet build --dev -o tool > log 2>&1
}

expect_refused() {
  if build_with "$2" || ! grep -q "error: $1" log; then
    echo "expected $1 for: $2"
    cat log
    exit 1
  fi
}

build_with 'Console.print(site.name)' || { cat log; exit 1; }
expect_refused private-field '_ = reveal site.climate'
expect_refused private-field '_ = site.minutes'
expect_refused not-printable 'Console.print("{site}")'
expect_refused not-comparable '_ = site == site'
expect_refused not-public '_ = site.exact_margin_db(todo(), 99)'

# A refused time can be read from the error, as its line can.
build_with '_ = rainvault.load_site(grants.readable("records"), site.name) catch e {
    if e.problem is :invalid(:bad_time(line, some(time)) | :out_of_step(line, some(time))) {
      Console.print("{line} {time}")
    }

    return
  }' || { cat log; exit 1; }

# A route's answers can be read and printed, but a hop shows no more than its site does.
link='rainvault.Link { length_km: 8.0, frequency_ghz: 18.0, polarization: :vertical }'
hop="rainvault.Hop { site, link: $link }"
build_with "plan = rainvault.plan_route([$hop], 99.9)
  answer = rainvault.route_availability([$hop.with_margin(plan.margins[0].decibels())])
  Console.print(\"{plan} {answer == plan.availability} {answer.end_to_end} {answer.hops[0]}\")
  Console.print(\"{answer.weakest_hop} {answer.outage_minutes_per_year else 0}\")" ||
  { cat log; exit 1; }
expect_refused not-printable "hop = $hop; Console.print(\"{hop}\")"
expect_refused not-comparable "hop = $hop; _ = hop == hop"
expect_refused not-public "hop = $hop; _ = hop.curve()"
