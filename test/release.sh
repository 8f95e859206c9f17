#!/bin/sh
# Releases tools that use the package, each from a new project. A caller's release proves the
# package's claims again, and a proof that passes here can fail there.
#
# With the argument `cold`, each release has an empty cache, and each call is also released alone.
set -e

mode=$1
package=$PWD
work=$(mktemp -d)
trap 'rm -rf "$work"' EXIT

# Releases the program on standard input, with the grants that README.md asks for.
release() (
  cd "$(mktemp -d "$work/tool.XXXXXX")"
  mkdir src
  head -n 1 "$package/package.stet" > package.stet
  stet add "$package" firm/rainvault
  printf '  may use files.read\n\nlimits src/main.stet\n  may read records\n' >> package.stet
  cat > src/main.stet
  if [ "$mode" = cold ]; then export STET_CACHE="$PWD.cache"; fi

  # This uses every core, and long_routes.stet is being timed beside it.
  nice stet release
)

# Prints the first program under this heading of README.md.
example() {
  sed -n "/^## $1/,\$p" README.md | sed '1,/^```stet/d' | sed '/^```$/,$d'
}

# Prints a program that runs these statements.
program_with() {
  cat <<END
import grants
import firm/rainvault

fn main() {
  folder = grants.readable("records")
  site = rainvault.load_site(folder, "harbor")
  link = rainvault.Link { length_km: 8.0, frequency_ghz: 18.0, polarization: :vertical }
  hop = rainvault.Hop { site, link, ceiling_db: 40.0 }
  Console.print("{hop.site.name}")
$1
}
END
}

calls='  Console.print("{rainvault.site_names(folder)}")
  Console.print(rainvault.load_site(folder, "quay").name catch e { "{e}" })
  if link.refusal() is some(reason) { Console.print("{reason}") }
  Console.print("{site.margin(link, 99.99)} {site.margin(link, 99.9).decibels()}")
  Console.print("{site.availability(link, 25.0)} {site.availability(link, 9.0).reaches(99.9)}")
  Console.print("{rainvault.route_availability([hop.with_margin(25.0)])}")
  Console.print("{rainvault.plan_route([hop], 99.9)}")'

# A call that's added to the package has to be added above.
names=$(stet doc rainvault.stet --quiet |
  sed -n 's/^pub fn \([A-Za-z]*\.\)\{0,1\}\([a-z_]*\).*/\2/p')
[ -n "$names" ]
for name in $names; do
  echo "$calls" | grep -q "\.$name(" || { echo "no tool calls $name"; exit 1; }
done

example 'A first plan' | release
example 'A first margin' | release
program_with "$calls" | release

if [ "$mode" = cold ]; then
  echo "$calls" | while IFS= read -r call; do program_with "$call" | release; done
fi
