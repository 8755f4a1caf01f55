#!/bin/sh
# Releases the demo as a program that adds this package, and checks that it keeps all of the vector
# code. A package's `has_avx512()` and the like are only true there if they're proved all over
# again. Run it from the project's top.

set -e
package=$PWD
program=$(mktemp -d)
trap 'rm -rf "$program"' EXIT

cd "$program"
stet new quotes tool empty
cd quotes
stet add "$package" market/tagwire
sed 's|import tagwire|import market/tagwire|' "$package/demo/main.stet" > src/main.stet
stet release
out/main < "$package/demo/quotes.txt" | grep 'bid 101.2500'

if grep 'has_vectors' out/main.report; then
  echo "the release left out some of the package's vector code"
  exit 1
fi
