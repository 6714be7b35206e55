# Reviews

## 2027-01-09, at 9a8f0cc

Two bugs, and neither gives a wrong answer or a wrong verdict.

### Bugs

**1. Remembering any relation can make a short derivation print almost without end.** It takes overlapping rules that are called in two directions, so it should be rare. No rule here uses the remembered relation:

    relation way(out)
    relation gives(out, in)
    relation t(in, out)
    relation by(in, in)
    relation unused(in) remembered

    --- Long
    way(long)

    --- Short
    way(short)

    --- G-Short
    gives(short, ok)

    --- G-Long
    gives(long, ok)

    way(W), gives(W, R), by(W, N)
    --- T
    t(N, R)

    N > 0, M = N - 1, t(M, R), t(M, R)
    --- By-Long
    by(long, N)

    --- By-Short
    by(short, _)

    example t(30, _)

- Right: a report of a few hundred lines, at once. The search takes 1,136 steps, and without the word `remembered` the report has 309 lines. README.md doesn't give this among the word's costs.
- Seen: `run` had printed 26 GB after a minute, and was still in the first derivation when I stopped it. With `t(20, _)` it prints 10 million lines (1 GB) for 766 steps, and each further level doubles that. `--brief` finishes at once.

**2. One faulty rule gets a sound rule that calls it refused too,** if the call is in a direction that wasn't marked. Append-Nil has a typo, `Zs` for `Ys`:

    relation append(in, in, out)
    relation prefix(in, in)

    --- Append-Nil
    append([], Ys, Zs)

    append(Xs, Ys, Zs)
    --- Append-Cons
    append([X | Xs], Ys, [X | Zs])

    append(Front, Back, Whole)
    --- Prefix
    prefix(Front, Whole)

- Right: just Append-Nil is refused. NOTES.md says "A refusal blames only the rule that's at fault, and not the rules that call it", and the file is accepted once that typo is mended.
- Seen: Append-Nil is refused, and then `12:5: rule Prefix has no workable order for prefix(in, in): nothing can supply Back`. The line below that does name Append-Nil, so the harm is small.

### For the owner to decide
README.md or NOTES.md names the first four of these gaps, and I tried each.
- **Should memory have a limit?** A 3 KB file whose endless rule adds 1,000 items to a list in each call took 9 s and 3.2 GB at the default step limit. A smaller machine could lose the whole report.
- **Should the number of directions have a limit?** Two rules that shuffle 18 positions, in a file of 433 bytes, took 860 MB.
- **Should an ordinary example pass if it answers and then loops or overflows?** It does, and the exit code is 0, so a script that reads only that code misses the broken rule. The summary says "then stopped".
- **Should a unique example be able to pass under `--answers 1`?** Each that has an answer is undecided there, and the exit code is 3. This is part of the open question in NOTES.md.
- **Should the step limit bound the checking of answers?** In a file that remembers nothing, a goal that's 8,000 rules deep, followed by goals with 10,000 answers, took 10 s under `--brief --answers 10000`, within the default steps. With that goal's relation remembered it took under 0.1 s.

### What I tried
- About 31,000 generated files, against a bottom-up evaluator of my own. They had loops, random marks, none, some or all relations remembered, side conditions, rules of 19 calls and all three kinds of example. The answers, verdicts and shown judgments agreed with it, and the printed Python gave the same answers in the same order.
- `unique` as a name, across a line break and after a comma; `_` and `_X`; two derivations of one answer; step limits just short of the end; and answer limits of 1 and 2.
- The ends of 64 bits, comments that look like rules, the same rules twice, an empty file, a byte order mark, UTF-16, NUL, a folder, a full disk, and `code` piped into `run`.
- 40,000 facts, 50,000 examples, a chain of 10,000 relations, 1,000 goals, lists of 20,000 items and terms nearly 1,000 deep, with and without remembering, and most of them through the printed Python too.

### What README.md called proved
- It said that no judgment rests on itself, but that's proved of lines. In a file that remembers nothing, a judgment can appear below itself, as NOTES.md says. README.md now says so.
- It said that a remembered call's work is only dropped once a call with no outputs has its answer. The claims take that condition from the code's own `Table.is_settled`. In a scratch copy I made that true after any first answer: every claim was still proved, and `sub(cat, animal)` in examples/subtyping.rules failed with "no answer". README.md now calls that part only tested.
