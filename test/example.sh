#!/bin/sh
# The quick part of what the scripts in slow/ check. It doesn't add the package to a project, which
# takes over a minute to prove.
set -eu

if grep -n '^ *proved require' layered.stet core/*.stet parts/*.stet proofs/*.stet; then
  echo "a caller that reaches this can't be released under \`must not panic\`" >&2
  exit 1
fi

work=$(mktemp -d)
trap 'rm -rf "$work"' EXIT
cp -r package.stet layered.stet core parts proofs "$work"
mkdir "$work/example"
awk '/^```/ { inside = ($0 == "```stet"); next } inside' README.md |
  sed 's,plan/layered,layered,' >"$work/example/main.stet"
cd "$work"

# In the example, the comment above each print is what it prints.
awk '/Console\.print/ { sub(/^ *\/\/ /, "", above); print above } { above = $0 }' \
  example/main.stet >expected
stet run example/main.stet >printed
test -s printed
diff expected printed
