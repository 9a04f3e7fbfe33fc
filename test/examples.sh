#!/bin/sh
# The quick part of what the scripts in slow/ check. It doesn't add the package to a project, which
# takes over a minute to prove.
set -eu

if grep -n '^ *proved require' layered.stet core/*.stet parts/*.stet proofs/*.stet; then
  echo "a caller that reaches this can't be released under \`must not panic\`" >&2
  exit 1
fi

package=$PWD
work=$(mktemp -d)
trap 'rm -rf "$work"' EXIT
cp -r package.stet layered.stet core parts proofs "$work"
mkdir "$work/examples" "$work/run"
cd "$work/examples"
awk -f "$package/test/extract_examples.awk" "$package/README.md"
cd "$work"

for example in examples/*.stet; do
  sed 's,plan/layered,layered,' "$example" >run/main.stet
  stet run run/main.stet >printed
  diff "${example%.stet}.expected" printed
done
