# Helpers for the scripts named large_*.sh. Each runs one log that's far larger than any real one,
# to catch work that grows faster than the log, and saves its report in the file out.

# Prints a section's rows, with single spaces.
rows() { sed -n "/^$1:/,/^\$/p" out | sed '1,2d; /^$/d; s/  */ /g; s/^ //'; }

wrong() {
  echo "$(basename "$0"): $1"
  exit 1
}

# expect_rows SECTION [PATTERN] compares its rows, or those that match, with the file expected.
expect_rows() {
  rows "$1" | grep -- "${2:-}" | cmp - expected || wrong "\"$1\" has the wrong rows"
}

# expect_row_count SECTION COUNT
expect_row_count() {
  count=$(rows "$1" | wc -l)
  [ "$count" -eq "$2" ] || wrong "\"$1\" has $count rows, and not $2"
}
