#!/bin/sh
# Does what README.md tells a new user to: adds the package to a project, and runs each example.
# They're released under `must not panic`, since README.md says that nothing in the package panics.
set -eu

package=$PWD
work=$(mktemp -d)
trap 'rm -rf "$work"' EXIT
cd "$work"
awk -f "$package/test/extract_examples.awk" "$package/README.md"
stet new "$work/project" tool empty >/dev/null
cd "$work/project"

stet add "$package" plan/layered >../added 2>&1 || { cat ../added; exit 1; }
if grep -i 'unproved' ../added; then
  echo "README.md says that nothing panics, but adding the package says that something could" >&2
  exit 1
fi

for example in ../example*.stet; do
  { echo 'must not panic'; cat "$example"; } >src/main.stet
  stet release
  out/main >../printed
  diff "${example%.stet}.expected" ../printed
done
