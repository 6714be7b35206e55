#!/bin/sh
# Runs the built program on long, deep and endless inputs.
set -eu

# A derivation that's 100,000 rules deep, about a list of as many items.
{
  printf 'relation length(in, out)\n--- Nil\nlength([], 0)\n\n'
  printf 'length(T, M), N = M + 1\n--- Cons\nlength([_ | T], N)\n\n'
  printf 'example length([%s0], N)\n' "$(seq 99999 | tr '\n' ,)"
} > long.rules
"$PROGRAM" run long.rules --steps 1000000 --width 20 > out
grep -qxF '  answer 1: N = 100000' out
grep -qF '(100000 deep) length([], 0)  by Nil' out

# Values with 2^5000 leaves are built, compared and shown.
cat > wide.rules <<'RULES'
relation double(in, in, out)

--- Done
double(0, X, X)

N > 0, M = N - 1, double(M, pair(X, X), Y)
--- Again
double(N, X, Y)

example double(5000, a, X), double(5000, a, Y), X = Y
RULES
"$PROGRAM" run wide.rules --width 10 > out
grep -qxF '  answer 1: X = pair(pair(..., Y = pair(pair(...' out

# Ten million steps of left recursion.
printf 'relation sub(in, out)\nsub(A, B), sub(B, C)\n--- Trans\nsub(A, C)\n\nexample sub(a, T)\n' > loop.rules
code=0
"$PROGRAM" run loop.rules --steps 10000000 > out || code=$?
test "$code" = 3
grep -qF 'no answer in 10,000,000 steps, then stopped at the step limit, mostly in rule Trans' out

# A chain of 20,000 relations, whose last one can't run backward.
awk 'BEGIN {
  for (i = 0; i <= 20000; i++) print "relation r" i "(in, out)"
  for (i = 0; i < 20000; i++) print "r" i + 1 "(A, B)\n--- Pass\nr" i "(A, B)\n"
  print "--- First\nr20000(pair(A, _), A)\n"
}' > chain.rules
"$PROGRAM" code chain.rules > out
grep -qxF 'def r20000_io(in1):' out
echo 'example r0(X, a)' >> chain.rules
code=0
"$PROGRAM" code chain.rules > out 2> err || code=$?
test "$code" = 2
grep -qF 'this example has no workable order: nothing can supply X' err

# With a typo in that last rule, it's the only one blamed, though 20,000 examples need it backward.
{ sed 's/^r20000(pair(A, _), A)/r20000(A, B)/' chain.rules; seq 19999 | sed 's/.*/example r&(X, a)/'; } > typo.rules
code=0
"$PROGRAM" code typo.rules > out 2> err || code=$?
test "$code" = 2
test "$(wc -l < err)" -eq 1
grep -qF 'rule First has no workable order for r20000(in, out): nothing can supply B' err

# A remembered call's 100,000 answers, each of which rests on the last. They're only checked once.
printf 'relation nat(out) remembered\nnat(M), N = M + 1\n--- Next\nnat(N)\n\n--- Zero\nnat(0)\n\nexample nat(N)\n' > nat.rules
"$PROGRAM" run nat.rules --steps 1000000 --answers 100000 --brief > out
grep -qxF '  answer 100000: N = 99999' out

# A unique example whose one answer has a million derivations, and one with 100,000 answers.
printf 'relation bit(out)\n--- Off\nbit(0)\n\n--- On\nbit(1)\n\nunique example %sX = a\n' \
  "$(printf 'bit(_), %.0s' $(seq 20))" > bits.rules
"$PROGRAM" run bits.rules --steps 10000000 --plain > out
grep -qxF '  passed: 1 answer and no other' out
code=0
sed 's/^example/unique example/' nat.rules |
  "$PROGRAM" run - --steps 1000000 --answers 100000 --brief --plain > out || code=$?
test "$code" = 1
grep -qxF '  FAILED: 100,000 answers, then stopped at the answer limit' out

# A derivation that's 100,000 remembered calls deep, and would have 2^100000 lines without reuse.
cat > twice.rules <<'RULES'
relation ok(in) remembered

--- Zero
ok(0)

N > 0, M = N - 1, ok(M), ok(M)
--- Twice
ok(N)

example ok(100000)
RULES
"$PROGRAM" run twice.rules --steps 1000000 > out
test "$(grep -cF 'by Twice, as above' out)" = 99999

# The same, by way of a relation that isn't remembered.
sed 's/^relation ok(in) remembered/&\nrelation both(in)\nok(M), ok(M)\n--- Both\nboth(M)/; s/1, ok(M), ok(M)/1, both(M), both(M)/' \
  twice.rules > both.rules
"$PROGRAM" run both.rules --steps 3000000 > out
test "$(grep -cF 'by Both, as above' out)" = 100000

# A known output that's 100,000 turns of a remembered loop away, and one that's never reached.
cat > known.rules <<'RULES'
relation path(in, out, out) remembered

N = M + 1, path(A, B, M), B < 100000, C = B + 1
--- More
path(A, C, N)

--- Zero
path(A, A, 0)

unique example path(0, C, 100000)
counterexample path(0, C, -1)
RULES
"$PROGRAM" run known.rules --steps 3000000 --brief > out
grep -qxF '  answer 1: C = 100000' out

# Transitivity round a ring of 100 classes, where every call waits for every other.
cat > ring.rules <<'RULES'
relation sub(in, out) remembered

sub(A, B), sub(B, C)
--- Trans
sub(A, C)

A < 99, B = A + 1
--- Next
sub(A, B)

--- Round
sub(99, 0)

example sub(0, T)
RULES
"$PROGRAM" run ring.rules --steps 2500000 --answers 1000 --plain > out
grep -qxF '  passed: 100 answers' out
