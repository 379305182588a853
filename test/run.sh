#!/bin/sh
# Tests the output and exit codes of the built program, $PROGRAM. It runs in an empty folder.
set -eu

# Runs a command, saves what it prints in the files out and err, and checks its exit code.
expect_exit() {
  expected_code=$1
  shift
  code=0
  "$@" > out 2> err || code=$?
  if [ "$code" != "$expected_code" ]; then
    echo "$*: expected exit code $expected_code, but got $code: $(cat err)"
    exit 1
  fi
}

expect_text() {
  grep -qF -- "$2" "$1" || { echo "expected '$2' in $1, but got: $(cat "$1")"; exit 1; }
}

with_comma() {
  echo "$1" | sed 's/\(.\)\(...\)$/\1,\2/'
}

# Prints a study with this many trials and settings, in which each of the first few settings is
# suspected of interacting with all the others of those few.
study() {
  awk -v trials="$1" -v settings="$2" -v few="$3" 'BEGIN {
    print "trials", trials
    for (i = 1; i <= settings; i++) print "setting S" i
    for (i = 1; i <= few; i++) for (j = 1; j < i; j++) print "pair S" j, "* S" i
  }'
}

# Plans a study and fills in its sheet, with results that only S3 and the pair of S1 and S2 change.
# The ranking has to find those two.
expect_effects_found() {
  study "$@" > study
  expect_exit 0 "$PROGRAM" plan study
  expect_text out "$1 trials keep $(with_comma "$2") settings"
  expect_exit 0 "$PROGRAM" sheet study
  awk -F, 'NR == 1 { print; next } { print $0 (10 + 4 * ($5 == "high") - ($3 == $4)) }' out > filled
  expect_exit 0 "$PROGRAM" rank study filled
  grep -q '^ *1  *+4.00 .* S3$' out
  grep -q '^ *2  *-1.00 .* S1 × S2 (suspected)$' out
  grep -q '^ *3  *0.00 ' out
}

expect_effects_found 32 12 4     # The size in the spec.
expect_effects_found 512 510 2   # Every mask is taken.
expect_effects_found 65536 40 8  # The most trials.

# Gives the last sheet a column that follows the mask of S3, and one that misses it in one trial.
awk -F, 'NR == 1 { print $0 ",Lot,Shift"; next } { print $0 "," $5 "," ($2 == 50000 ? "" : $5) }' \
  filled > noted
mv out plain
expect_exit 0 "$PROGRAM" rank study noted
expect_text out "Column \"Lot\" isn't in the study"
expect_text out "Column \"Shift\" isn't in the study"
grep -A 1 '^ *1 .* S3$' out | grep -q ' or column "Lot"$'
[ "$(grep -c 'or column' out)" = 1 ]
grep -vi 'column "' out | cmp - plain

# With that column, rank 1 no longer fits in one line.
expect_exit 0 "$PROGRAM" rank study noted --height 1
grep -A 1 'Effect$' out | grep -qxF 'Ranks 1 to 65535 are left out. The next estimate is +4.00.'

# Damages the last of those sheets, which is read in many pieces, with an awk program.
expect_refused() {
  awk -F, -v OFS=, "$1" filled > damaged
  expect_exit 2 "$PROGRAM" rank study damaged
  expect_text err "$2"
  [ ! -s out ]
}

expect_refused '$2 != 40000' 'trial 40000 is missing'
expect_refused '$2 == 65536 { again = $0 } 1; END { print again }' 'trial 65536 is already on line'
expect_refused '$2 == 50000 { $42 = ($42 == "low" ? "high" : "low") } 1' \
  "S40 isn't at the level that was planned for trial 50000"

# The most trials, with results typed after quoted levels. They're huge and in full width, and one
# has a slipped decimal point.
{ study 65536 20 0; echo 'setting Chiller | -5 | 5'; } > study
expect_exit 0 "$PROGRAM" sheet study
awk -F, 'NR == 1 { print; next } { print $0 ($2 == 65536 ? "１６．７" : "１．６７") "ｅ５８" }' out > filled
for command in rank 'advise --want low --line ０．１ｅ５８'; do
  expect_exit 0 "$PROGRAM" $command study filled
  [ "$(sed -n 1p out)" = "The mean of the 65536 results is 167022933959960937500$(printf %038d 0)." ]
  [ "$(sed -n 2p out)" = 'The result of trial 65536 is far from all the others. Check it.' ]
done

# The greatest height, on a table of two million lines. Each rank takes 1,023 of them, so 977 fit.
expect_effects_found 2048 2046 2
mv out whole
expect_exit 0 "$PROGRAM" rank study filled --height 1000000
{
  head -n $((3 + 977 * 1023)) whole
  echo 'Ranks 978 to 2047 are left out. The next estimate is 0.00.'
  tail -n 5 whole
} | cmp - out

# The most settings to choose, with all of their pairs, in the most trials. A result is the square of
# how many settings are as in one pattern, which has just every third one high.
study 65536 25 25 > study
expect_exit 0 "$PROGRAM" sheet study
awk -F, 'NR == 1 { print; next } {
  same = 0
  for (i = 1; i <= 25; i++) same += (($(i + 2) == "high") == (i % 3 == 0))
  print $0 same * same
}' out > filled
expect_exit 2 "$PROGRAM" advise study filled --want high --line 0
expect_text err '25 settings to choose'
[ ! -s out ]
expect_exit 0 timeout 10 "$PROGRAM" advise study filled --want high --line 0 --keep 'S7 | high'
expect_text out 'stand out: 325 of 65535.'
expect_text out 'S7: high (kept)'
expect_text out 'The predicted result is 576.0.'
[ "$(sed -n 's/^  S\(.*\): high$/\1/p' out | paste -s -d ' ' -)" = '3 6 9 12 15 18 21 24' ]

# Millions of choices tie at 144, with 12 settings as in the pattern. The winner stays low longest.
expect_exit 0 timeout 10 "$PROGRAM" advise study filled --want 150 --line 0 --keep 'S7 | high'
expect_text out 'The predicted result is 144.0.'
[ "$(sed -n 's/^  S\(.*\): high$/\1/p' out | paste -s -d ' ' -)" = '20 22 23 25' ]

# 256 trials hold all the pairs of 17 settings and not of 18, but showing that takes too long.
study 256 18 18 > hard
expect_exit 4 "$PROGRAM" plan hard
expect_text err 'though it may be possible'

expect_exit 0 "$PROGRAM" --help
expect_text out usage
