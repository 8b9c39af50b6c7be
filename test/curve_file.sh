#!/bin/sh
# Runs the built program, $PROGRAM, with a --curve that may be a file that it's writing to.
. "$(dirname "$0")/helpers.sh"

# Runs a survey that saves its curve to $1.
survey() {
  visit survey --survey 10 --curve "$1"
}

# Whether the file $1 has just the lines of the files after it, however they're mixed.
holds() {
  file=$1
  shift
  test "$(sort "$file" | cksum)" = "$(sort "$@" | cksum)"
}

# Takes the files that the rows and the journal were added to, each of which had one line.
expect_refusal() {
  expect_code survey 2
  check test "$(head -qn 1 "$1" "$2" | uniq)" = earlier
  expect_line "$2" '--curve .* the rows or the journal'
  for file in "$1" "$2"; do expect_count "$file" 'unlocked\|seconds' 0; done
}

# Another file is replaced, even one that's there already.
about="--curve curve"
echo earlier > curve
survey curve > rows 2> journal
expect_code survey 0
expect_curve curve

about="--curve a.csv"
survey a.csv > a.csv 2> b.csv
expect_code survey 2
check test ! -s a.csv

# No name or link gets past it, for the rows, the journal or both.
mkdir folder
ln -s . here
ln -s a.csv link
ln -s ../link folder/link
ln a.csv hard-link
for path in a.csv ./a.csv "$PWD/a.csv" folder/../a.csv here/a.csv link folder/link hard-link; do
  for pair in a.csv:b.csv b.csv:a.csv a.csv:a.csv; do
    echo earlier | tee a.csv > b.csv
    about="--curve $path, with the streams in $pair"
    survey "$path" >> "${pair%:*}" 2>> "${pair#*:}"
    expect_refusal "${pair%:*}" "${pair#*:}"
  done
done

ln -s /dev/stdout stream-link
for path in stream-link /dev/fd/1 /dev/fd/2; do
  echo earlier | tee a.csv > b.csv
  about="--curve $path"
  survey "$path" >> a.csv 2>> b.csv
  expect_refusal a.csv b.csv
done

# The streams' own names add the curve to them, and nothing is lost.
about="--curve /dev/stdout"
survey /dev/stdout > a.csv 2> b.csv
expect_code survey 0
check holds a.csv rows curve
survey /dev/stdout 2> b.csv | cat > a.csv
expect_code survey 0
check holds a.csv rows curve

about="--curve /dev/stderr"
survey /dev/stderr > a.csv 2> b.csv
expect_code survey 0
check holds b.csv journal curve
survey /dev/stderr > a.csv 2>&1
expect_code survey 0
check holds a.csv rows journal curve

# A device isn't an ordinary file.
about="--curve /dev/null"
survey /dev/null > /dev/null 2>&1
expect_code survey 0

# The journal gets FILE's name during the visit, which can't end until its rows are read.
about="--curve later"
survey later 2> a.csv | { head -n 1; mv a.csv later; cat; } > /dev/null
expect_code survey 1
expect_line later 'ready to carry$'
expect_line later "the curve couldn't be written$"
