#!/bin/sh
# Runs the built program on the files in examples/.
set -eu
examples=$(dirname "$0")/../examples

"$PROGRAM" run "$examples/lists.rules" > out
grep -qxF '  answer 2: Front = [a], Back = [b]' out
grep -qxF '4 passed, 0 failed, 0 undecided' out

"$PROGRAM" run "$examples/lambda.rules" > out
grep -qxF '  answer 1: T = arrow(int, int)' out
grep -qxF '  answer 1: V = 42' out
test "$(grep -c '^  passed: 1 answer and no other in ' out)" = 2
grep -qxF '5 passed, 0 failed, 0 undecided' out

"$PROGRAM" run "$examples/subtyping.rules" > out
grep -qxF '  answer 3: T = animal' out
grep -qxF '4 passed, 0 failed, 0 undecided' out

code=0
"$PROGRAM" code "$examples/refused.rules" > out 2> err || code=$?
test "$code" = 2
test ! -s out
grep -qF 'rule T-Fun has no workable order for typeof(in, in, out): nothing can supply A or B' err

if [ -w /dev/full ]; then
  code=0
  "$PROGRAM" run "$examples/lists.rules" > /dev/full 2> err || code=$?
  test "$code" = 4
fi
