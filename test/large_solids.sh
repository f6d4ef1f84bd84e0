#!/bin/sh
# Runs each command of the built program, $PROGRAM, on solids far larger than a class would draw.
set -e

# Saves what the command prints in the file out, and checks its exit code.
expect_exit() {
  expected=$1
  shift
  code=0
  "$PROGRAM" "$@" > out || code=$?
  [ "$code" = "$expected" ] || { echo "$*: expected exit code $expected, but got $code"; exit 1; }
}

# A block of 30 cubes each way. It has no second solid, so the search can't stop early.
row=$(printf '%030d' 0 | tr 0 '#')
for _ in $(seq 30); do
  for _ in $(seq 30); do echo "$row"; done
  echo
done > block

expect_exit 0 lines block
[ "$(wc -l < out)" -eq 12 ]
mv out attempt

expect_exit 0 mark block attempt
grep -qx 'Correct: 360 of 360 units of line are right.' out

echo 'top hidden 0,7 32,7' >> attempt
expect_exit 1 mark block attempt
grep -qx "X  top 0,7 to 32,7: there's no edge here" out

# A class of 300, in which everyone has drawn that extra line.
for student in $(seq 300); do cp attempt "paper$student"; done
expect_exit 1 class block paper*
[ "$(grep -c ' 120/120  120/152  120/120  0/0     360/392  not yet$' out)" -eq 300 ]
[ "$(tail -n 1 out)" = "300 students: X  top 0,7 to 32,7: there's no edge here" ]

# A lattice has a line at nearly every unit, which is the most work for --anywhere.
bar=$(echo "$row" | sed 's/##/#./g')
gap=$(echo "$row" | tr '#' .)
for _ in $(seq 15); do
  for _ in $(seq 15); do printf '%s\n%s\n' "$row" "$bar"; done
  echo
  for _ in $(seq 15); do printf '%s\n%s\n' "$bar" "$gap"; done
  echo
done > lattice

expect_exit 0 lines lattice
awk -F '[ ,]' '{ print $1, $2, $3 + 2 "," $4 + 1, $5 + 2 "," $6 + 1 }' out > slid
expect_exit 0 mark lattice slid --anywhere
[ "$(grep -c 'view is marked from 2,1, as if that were 0,0.$' out)" -eq 3 ]

echo 'top hidden 0,0 32,0' >> slid
for student in $(seq 30); do cp slid "slid$student"; done
expect_exit 1 class lattice slid?* --anywhere
[ "$(tail -n 2 out)" = "Common mistakes
30 students: X  top -2,-1 to 30,-1: there's no edge here" ]

# As a puzzle, answered by a third of them with the block, and by the rest with its slices.
sed 's/##/#./g' block > slices
for student in $(seq 100); do cp block "paper$student"; done
for student in $(seq 101 300); do cp slices "paper$student"; done
expect_exit 1 class block paper* --puzzle
grep -qx 'Correct: 100 of 300 marked.' out
[ "$(grep -c 'in pieces$' out)" -eq 200 ]
[ "$(grep -c '^200 students: ' out)" -eq 10 ]

expect_exit 0 ambiguity block
grep -qx 'No second solid found' out

for command in views worksheet puzzle; do
  expect_exit 0 "$command" block
  grep -q 'Layer 30' out
  expect_exit 0 "$command" block --svg
  [ "$(tail -n 1 out)" = '</svg>' ]
done
