#!/bin/sh
# Uses the package from a separate program, by following README.md. A test inside this project
# can't show that this works, since the compiler has stricter rules for a package that was added.
set -eu

package=$PWD
work=$(mktemp -d)
trap 'rm -rf "$work"' EXIT

# Prints README.md's indented block that follows the line with this start, and fails without one.
readme_block() {
  awk -v start="$1" '
    index($0, start) == 1 { is_after = 1; next }
    !is_after { next }
    /^    / { printf "%s%s\n", blanks, substr($0, 5); blanks = ""; is_found = 1; next }
    /^$/ { if (is_found) blanks = blanks "\n"; next }
    { exit }
    END { if (!is_found) { print "README.md has no block after: " start > "/dev/stderr"; exit 1 } }
  ' "$package/README.md"
}

name=$(sed -n 's|^Add it with `stet add PATH/TO/THIS/FOLDER \([^`]*\)`.*|\1|p' README.md)
: "${name:?README.md has no command that adds the package}"

stet new "$work/program" tool empty
cd "$work/program"
stet add "$package" "$name"

readme_block "Add it with" > src/main.stet
readme_block "That prints:" > "$work/shown"
stet build -o "$work/example"
"$work/example" > "$work/printed"
diff -u "$work/shown" "$work/printed"

# The example makes only five calls. So the program also takes the demo and every test of the
# public interface as its own, and runs them against the copy that it added.
cp -R "$package/tests" "$package/demo" .
{
  echo 'import fullsentence { Sentence, restate }'
  cat "$package/fullsentence.tests"
} > tests/fullsentence.tests

for file in tests/* demo/*; do
  sed "s|^import fullsentence|import $name|" "$file" > "$work/edited"
  mv "$work/edited" "$file"
done

stet test
