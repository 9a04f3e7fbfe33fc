#!/bin/sh
# Does what README.md tells a new user to: adds the package to a project, and runs the example.
# It's released under `must not panic`, since README.md says that nothing in the package panics.
set -eu

package=$PWD
work=$(mktemp -d)
trap 'rm -rf "$work"' EXIT
stet new "$work/project" tool empty >/dev/null
cd "$work/project"

stet add "$package" plan/layered >../added 2>&1 || { cat ../added; exit 1; }
if grep -i 'unproved' ../added; then
  echo "README.md says that nothing panics, but adding the package says that something could" >&2
  exit 1
fi

echo 'must not panic' >src/main.stet
awk '/^```/ { inside = ($0 == "```stet"); next } inside' "$package/README.md" >>src/main.stet

# In the example, the comment above each print is what it prints.
awk '/Console\.print/ { sub(/^ *\/\/ /, "", above); print above } { above = $0 }' \
  src/main.stet >../expected
stet release
out/main >../printed
test -s ../printed
diff ../expected ../printed
