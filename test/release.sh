#!/bin/sh
# Releases tools that use the package, each from a new project. A caller's release proves the
# package's claims again, and a proof that passes here can fail there.
set -e

package=$PWD
work=$(mktemp -d)
trap 'rm -rf "$work"' EXIT

# Releases the program on standard input, with the grants that README.md asks for.
release() (
  cd "$(mktemp -d "$work/tool.XXXXXX")"
  mkdir src
  head -n 1 "$package/package.stet" > package.stet
  stet add "$package" firm/rainvault
  printf '  may use files.read\n\nlimits src/main.stet\n  may read records\n' >> package.stet
  cat > src/main.stet
  stet release
)

# Prints the first example under this heading of README.md.
example() {
  sed -n "/^## $1/,/^\`\`\`$/p" README.md | sed '1,/^```stet/d; $d'
}

example Routes | release
