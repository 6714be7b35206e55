# Reviews

The three bugs below have been fixed. A name in arithmetic is now a syntax error, and the printed Python refuses a value that isn't a term. The owner has settled the other questions as they stand.

## 2027-01-09, at 9a8f0cc

Two bugs, and neither gives a wrong answer or a wrong verdict.

### Bugs

**1. Remembering any relation can make a short derivation print almost without end.** It takes overlapping rules that are called in two directions, so it should be rare. No rule here uses the remembered relation:

    relation way(out)
    relation gives(out, in)
    relation t(in, out)
    relation by(in, in)
    relation unused(in) remembered

    --- Long
    way(long)

    --- Short
    way(short)

    --- G-Short
    gives(short, ok)

    --- G-Long
    gives(long, ok)

    way(W), gives(W, R), by(W, N)
    --- T
    t(N, R)

    N > 0, M = N - 1, t(M, R), t(M, R)
    --- By-Long
    by(long, N)

    --- By-Short
    by(short, _)

    example t(30, _)

- Right: a report of a few hundred lines, at once. The search takes 1,136 steps, and without the word `remembered` the report has 309 lines. README.md doesn't give this among the word's costs.
- Seen: `run` had printed 26 GB after a minute, and was still in the first derivation when I stopped it. With `t(20, _)` it prints 10 million lines (1 GB) for 766 steps, and each further level doubles that. `--brief` finishes at once.

**2. One faulty rule gets a sound rule that calls it refused too,** if the call is in a direction that wasn't marked. Append-Nil has a typo, `Zs` for `Ys`:

    relation append(in, in, out)
    relation prefix(in, in)

    --- Append-Nil
    append([], Ys, Zs)

    append(Xs, Ys, Zs)
    --- Append-Cons
    append([X | Xs], Ys, [X | Zs])

    append(Front, Back, Whole)
    --- Prefix
    prefix(Front, Whole)

- Right: just Append-Nil is refused. NOTES.md says "A refusal blames only the rule that's at fault, and not the rules that call it", and the file is accepted once that typo is mended.
- Seen: Append-Nil is refused, and then `12:5: rule Prefix has no workable order for prefix(in, in): nothing can supply Back`. The line below that does name Append-Nil, so the harm is small.

### For the owner to decide
README.md or NOTES.md names the first four of these gaps, and I tried each.
- **Should memory have a limit?** A 3 KB file whose endless rule adds 1,000 items to a list in each call took 9 s and 3.2 GB at the default step limit. A smaller machine could lose the whole report.
- **Should the number of directions have a limit?** Two rules that shuffle 18 positions, in a file of 433 bytes, took 860 MB.
- **Should an ordinary example pass if it answers and then loops or overflows?** It does, and the exit code is 0, so a script that reads only that code misses the broken rule. The summary says "then stopped".
- **Should a unique example be able to pass under `--answers 1`?** Each that has an answer is undecided there, and the exit code is 3. This is part of the open question in NOTES.md.
- **Should the step limit bound the checking of answers?** In a file that remembers nothing, a goal that's 8,000 rules deep, followed by goals with 10,000 answers, took 10 s under `--brief --answers 10000`, within the default steps. With that goal's relation remembered it took under 0.1 s.

### What I tried
- About 31,000 generated files, against a bottom-up evaluator of my own. They had loops, random marks, none, some or all relations remembered, side conditions, rules of 19 calls and all three kinds of example. The answers, verdicts and shown judgments agreed with it, and the printed Python gave the same answers in the same order.
- `unique` as a name, across a line break and after a comma; `_` and `_X`; two derivations of one answer; step limits just short of the end; and answer limits of 1 and 2.
- The ends of 64 bits, comments that look like rules, the same rules twice, an empty file, a byte order mark, UTF-16, NUL, a folder, a full disk, and `code` piped into `run`.
- 40,000 facts, 50,000 examples, a chain of 10,000 relations, 1,000 goals, lists of 20,000 items and terms nearly 1,000 deep, with and without remembering, and most of them through the printed Python too.

### What README.md called proved
- It said that no judgment rests on itself, but that's proved of lines. In a file that remembers nothing, a judgment can appear below itself, as NOTES.md says. README.md now says so.
- It said that a remembered call's work is only dropped once a call with no outputs has its answer. The claims take that condition from the code's own `Table.is_settled`. In a scratch copy I made that true after any first answer: every claim was still proved, and `sub(cat, animal)` in examples/subtyping.rules failed with "no answer". README.md now calls that part only tested.

## 2027-01-09, a second review, at 53c305c

One more bug. It hides answers that exist, but the report says "undecided", so no verdict is wrong. The code hasn't changed since the review above, whose bugs and questions stand.

### Bug

**A search that finishes in the marked direction can go on without end once an output is known.** Deref is the usual rule for reading a reference implicitly:

    relation typeof(in, out) remembered

    typeof(E, ref(T))
    --- Deref
    typeof(E, T)

    --- Var
    typeof(x, ref(int))

    typeof(E, int)
    --- Neg
    typeof(neg(E), int)

    example typeof(x, T)
    example typeof(x, int)
    unique example typeof(neg(x), T)
    counterexample typeof(x, bool)

- Right: all four pass. The first finishes in 20 steps with just `ref(int)` and `int`, which settles the rest. In the one direction that's marked, there are two different calls and three answers, and the loop is remembered. Rule 10 in NOTES.md says that such an example finishes, in any order of the rules.
- Seen: the last three are `UNDECIDED: no answer in 100,000 steps`, and the exit code is 3. They still are with `--steps 10000000`, after 10 s and 3.5 GB. In the printed Python, `example_3()` raises `RecursionError`.
- With Var above Deref, just the counterexample is undecided, and no order of the rules settles it. Writing Deref's premise as `typeof(E, R), R = ref(T)` doesn't help. Taking `ref(T)` apart in a relation of its own does.

It also makes the order of premises matter, though README.md says that they go "in any order":

    relation edge(in, out)
    relation path(in, out, out) remembered

    --- AB
    edge(a, b)

    --- BC
    edge(b, c)

    --- Zero
    path(A, A, 0)

    N = M + 1, path(A, B, M), edge(B, C)
    --- More
    path(A, C, N)

    example path(a, C, N)
    unique example path(a, C, 2)
    counterexample path(a, c, 1)

- Right: all three pass, as they do in under 70 steps each if `N = M + 1` is written last.
- Seen: the first passes in 38 steps, and the other two are undecided at the step limit.

The owner could dispute this one. NOTES.md says that a known argument is passed even in a position that's marked `out`, and README.md that remembering is no help where inputs keep changing. I count it as a bug because no input that the editor marked keeps changing, and nothing warns that an output can do this.

### For the owner to decide
- **Should a side condition that treats a name as a number get a warning?** NOTES.md says that arithmetic only holds of numbers. `counterexample T = unsigned-int` passes, as the hyphen is read as a minus. So does a counterexample of a rule that writes a product type as `P = S * T`. And `d != 0`, a slip for `D != 0`, always holds.
- **Should the printed Python refuse a value that isn't a term?** With examples/lists.rules, `append_iio(["a"], ["b"])` yields nothing, which looks like "no answer". The printed file's opening comment doesn't say that the empty list is `"[]"`.
- **Should finished examples be written out at once to a pipe?** They are on a terminal. Through a pipe, interrupting a slow third example left no output at all, though two had passed.
- **Should two different answers ever look the same?** Two lists of 201 items that differ in the last are both cut short at the default width. A unique example then rightly fails, but under two answers that read alike.

### What I tried
- 30,000 copies of the example files and of the two above, with tokens changed, dropped or added, under odd step limits and widths. None panicked or hung, each complaint pointed inside the file, and the Python for each accepted one loaded.
- 10,000 generated files with nested terms, lists, and names that could collide in Python (`p'` beside `p_`, `None`, `call`, quotes and backslashes in rule names). Each asked one relation in every direction, with rules and premises shuffled. No two searches contradicted each other, and the printed Python gave the same answers in the same order.
- The ticket's second rule: on 2,000 of those, the report and the printed code were the same, byte for byte, as from a build before `unique` (0d97f15).
- Links, a link loop, a named pipe, `/dev/stdin`, odd file names, closed or unwritable streams, and the ends of each option's range. Three example files cut short at every character, and two files joined.
- A left-recursive grammar on 24,000 tokens, the note on loops after 5 million steps, and calls exactly 100,000 and 100,001 deep in the Python, with and without remembering.
- An instruction table run backward, with a helper relation for each rule. The time grows with the square of the rules: 0.8 s for 1,000, and 15 s for 4,000. I don't count that as a bug at a size that a standard would have.

As the issue asked, I didn't go through what README.md calls proved.
