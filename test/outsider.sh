#!/bin/sh
# Adds the package to another project, which can ask a site questions but can't look inside it.
set -e

package=$PWD
work=$(mktemp -d)
trap 'rm -rf "$work"' EXIT
cd "$work"

mkdir src
head -n 1 "$package/package.stet" > package.stet
stet add "$package" firm/rainvault
echo "  may use files.read" >> package.stet

# Builds a program that holds a site and runs one statement.
build_with() {
  cat > src/main.stet <<END
import grants
import firm/rainvault

fn main() {
  site = rainvault.load_site(grants.readable("records"), "harbor")
  $1
}
END
  stet build --dev -o tool > log 2>&1
}

expect_refused() {
  if build_with "$2" || ! grep -q "error: $1" log; then
    echo "expected $1 for: $2"
    cat log
    exit 1
  fi
}

build_with 'Console.print(site.name)' || { cat log; exit 1; }
expect_refused private-field '_ = reveal site.climate'
expect_refused private-field '_ = site.minutes'
expect_refused not-printable 'Console.print("{site}")'
expect_refused not-comparable '_ = site == site'
expect_refused not-public '_ = site.exact_margin_db(todo(), 99)'
