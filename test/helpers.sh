# What the scripts share. Each of them runs the built program, $PROGRAM, in an empty folder.

# Runs a command, saves what it prints in the files stdout and stderr, and checks its exit code.
expect_exit() {
  expected_code=$1
  shift
  code=0
  "$@" > stdout 2> stderr || code=$?
  if [ "$code" != "$expected_code" ]; then
    echo "$*: expected exit code $expected_code, but got $code: $(cat stderr)"
    exit 1
  fi
}

expect_text() {
  grep -qF -- "$2" "$1" || { echo "expected '$2' in $1, but got: $(cat "$1")"; exit 1; }
}

# Checks the last command's whole message. A development build may add a note about its own checks.
expect_error() {
  sed '/^note: .* this development build /d' stderr > message
  printf 'salvage: %s\n' "$1" | diff - message
}

# Packs a chain of a million nodes into the file $1, and writes its layouts to the file types. $2 is
# each node's number, as an awk expression of its position, i. Each node is followed by some junk,
# and the two fill one sector.
pack_chain() {
  printf 'record Node\n  next: own Node\n  number: int\ntext Junk\n' > types
  awk 'BEGIN {
    for (i = 0; i < 1000000; i++) {
      printf "@n%d Node next=%s number=%d\n", i, (i < 999999 ? "@n" (i + 1) : "none"), '"$2"'
      printf "@j%d Junk \"twenty bytes of junk\"\n", i
    }
  }' > game.txt
  "$PROGRAM" pack types game.txt -o "$1"
}
