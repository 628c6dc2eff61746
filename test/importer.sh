#!/bin/sh
# Uses the package from a separate program, by following README.md. The package's own tests can't
# show that this works, since they're compiled with this folder as the top of the project.
set -eu

package=$PWD
work=$(mktemp -d)
trap 'rm -rf "$work"' EXIT

# Prints README.md's indented block that follows the line with this start, and fails without one.
readme_block() {
  awk -v start="$1" '
    index($0, start) == 1 { is_after = 1; next }
    !is_after { next }
    /^    / { printf "%s%s\n", blanks, substr($0, 5); blanks = ""; is_found = 1; next }
    /^$/ { if (is_found) blanks = blanks "\n"; next }
    { exit }
    END { if (!is_found) { print "README.md has no block after: " start > "/dev/stderr"; exit 1 } }
  ' "$package/README.md"
}

name=$(sed -n 's|^Add it with `stet add PATH/TO/THIS/FOLDER \([^`]*\)`.*|\1|p' README.md)
: "${name:?README.md has no command that adds the package}"

stet new "$work/program" tool empty
cd "$work/program"
stet add "$package" "$name"

readme_block "Add it with" > src/main.stet
readme_block "That prints:" > "$work/shown"
stet build -o "$work/example"
"$work/example" > "$work/printed"
diff -u "$work/shown" "$work/printed"
