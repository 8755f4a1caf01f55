#!/bin/sh
# Checks that the proofs refuse a copy of the package in which `feed` or `finish` hangs, on a size
# that no test tries. Run it from the project's top.

set -e
copy=$(mktemp -d)
trap 'rm -rf "$copy"' EXIT
cp -R package.stet tagwire.stet core proofs "$copy"

# Puts the loop at the end of Reader's method $1, for when $2 is 77,777.
check() {
  sed "/^pub fn Reader.$1</,/^}/ s/^}/  while $2 == 77_777 {}\n}/" core/reader.stet \
    > "$copy/core/reader.stet"
  if ! (cd "$copy" && stet prove 2>&1) | grep 'may not terminate'; then
    echo "no proof noticed the endless loop in $1"
    exit 1
  fi
}

check feed chunk.size
check finish @base
