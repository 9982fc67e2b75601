# What the scripts here share. It has no #! line, so it isn't run as a test itself.

# expect_lines COUNT PATTERN checks that just so many lines of the file out match the pattern.
expect_lines() {
  found=$(grep -c -- "$2" out || true)
  [ "$found" = "$1" ] || { echo "expected $1 lines with '$2', but found $found"; exit 1; }
}
