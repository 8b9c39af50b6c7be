#!/bin/sh
# Runs the built program, $PROGRAM, with a --curve that may be a file that it's writing to.
set -eu

# Runs a survey that saves its curve to $1, and keeps its exit code in the file `code`.
survey() {
  code=0
  "$PROGRAM" --survey 10 --curve "$1" || code=$?
  echo "$code" > code
}

check() {
  "$@" || { echo "with --curve $name, this failed: $*"; exit 1; }
}

# Whether the file $1 has just the lines of the files after it, however they're mixed.
holds() {
  file=$1
  shift
  test "$(sort "$file" | cksum)" = "$(sort "$@" | cksum)"
}

# Takes the files that the rows and the journal were added to, each of which had one line.
was_refused() {
  test "$(cat code)" = 2 &&
    test "$(head -qn 1 "$1" "$2" | uniq)" = earlier &&
    grep -q -- '--curve .* the rows or the journal' "$2" &&
    ! grep -q 'unlocked\|seconds' "$1" "$2"
}

# Another file is replaced, even one that's there already.
name=curve
echo earlier > curve
survey curve > rows 2> journal
check test "$(cat code) $(wc -l < curve)" = "0 122"

name=a.csv
survey a.csv > a.csv 2> b.csv
check test "$(cat code)" = 2
check test ! -s a.csv

# No name or link gets past it, for the rows, the journal or both.
mkdir folder
ln -s . here
ln -s a.csv link
ln -s ../link folder/link
ln a.csv hard-link
for name in a.csv ./a.csv "$PWD/a.csv" folder/../a.csv here/a.csv link folder/link hard-link; do
  for pair in a.csv:b.csv b.csv:a.csv a.csv:a.csv; do
    echo earlier | tee a.csv > b.csv
    survey "$name" >> "${pair%:*}" 2>> "${pair#*:}"
    check was_refused "${pair%:*}" "${pair#*:}"
  done
done

ln -s /dev/stdout stream-link
for name in stream-link /dev/fd/1 /dev/fd/2; do
  echo earlier | tee a.csv > b.csv
  survey "$name" >> a.csv 2>> b.csv
  check was_refused a.csv b.csv
done

# The streams' own names add the curve to them, and nothing is lost.
name=/dev/stdout
survey /dev/stdout > a.csv 2> b.csv
check test "$(cat code)" = 0
check holds a.csv rows curve
survey /dev/stdout 2> b.csv | cat > a.csv
check test "$(cat code)" = 0
check holds a.csv rows curve

name=/dev/stderr
survey /dev/stderr > a.csv 2> b.csv
check test "$(cat code)" = 0
check holds b.csv journal curve
survey /dev/stderr > a.csv 2>&1
check test "$(cat code)" = 0
check holds a.csv rows journal curve

# A device isn't an ordinary file.
name=/dev/null
survey /dev/null > /dev/null 2>&1
check test "$(cat code)" = 0

# The journal gets FILE's name during the visit, which can't end until its rows are read.
name=later
survey later 2> a.csv | { head -n 1; mv a.csv later; cat; } > /dev/null
check test "$(cat code)" = 1
check grep -q 'ready to carry$' later
check grep -q "the curve couldn't be written$" later
