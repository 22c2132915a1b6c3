#!/bin/sh
# Runs the built program on a real disk. It has to leave the plan alone, whatever name leads to it,
# and make the same four files each time.
set -eux
example="$(dirname "$0")/../examples/log-cabin.txt"

# Takes the plan's name, the folder's, the exit code and the complaint.
expect_refused() {
  before=$(ls -A "$2/")
  status=0
  "$PROGRAM" "$1" --out "$2" --rounds 1 2> error.txt || status=$?
  [ "$status" = "$3" ]
  grep -q "$4" error.txt
  cmp "$1" "$example"
  [ "$(ls -A "$2/")" = "$before" ]
}

mkdir soft hard leaving
cp "$example" plan.txt
cp "$example" soft/plan.txt
ln -s plan.txt soft/recipes.txt
ln plan.txt hard/recipes.txt
ln -s hard alias
expect_refused soft/plan.txt soft 2 "would overwrite the plan"
expect_refused plan.txt hard 2 "would overwrite the plan"
expect_refused hard/recipes.txt alias 2 "would overwrite the plan"
expect_refused alias/recipes.txt ./hard/ 2 "would overwrite the plan"

# A link that leads out of the folder is never followed, whatever it leads to.
ln -s ../plan.txt leaving/recipes.txt
expect_refused plan.txt leaving 3 "access is denied"

# The second folder already holds another shuffle, which must leave no trace.
"$PROGRAM" plan.txt --out first --seed 7 --rounds 50
"$PROGRAM" plan.txt --out second --seed 8 --rounds 50
if cmp -s first/quilt.svg second/quilt.svg; then exit 1; fi
"$PROGRAM" plan.txt --out second --seed 7 --rounds 50
diff -r first second
