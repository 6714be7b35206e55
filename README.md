# rulefn

Turns a draft standard's inference rules into ordinary functions. You mark which positions of each relation are inputs. rulefn orders each rule's premises, turns its patterns into tests, and generates a function for each direction that's needed. It prints those as Python, or runs your examples and shows the rules that justified each answer.

    stet release -o out/rulefn               # builds it
    out/rulefn run examples/lists.rules      # runs the file's examples
    out/rulefn code examples/lambda.rules    # prints the functions

## A file of rules

    relation append(in, in, out)

    ------------------ Append-Nil
    append([], Ys, Ys)

    append(Xs, Ys, Zs)
    ------------------------------ Append-Cons
    append([X | Xs], Ys, [X | Zs])

    example append(Front, [b], [a, b])

The example needs `append(out, in, in)`, which wasn't marked, so rulefn works that out too. `run` prints:

    line 10: example append(Front, [b], [a, b])
      answer 1: Front = [a]
        append([a], [b], [a, b])  by Append-Cons
          append([], [b], [b])  by Append-Nil
      passed: 1 answer in 19 steps

    1 passed, 0 failed, 0 undecided

- **A relation** is declared before it's used, once for each direction that has to work.
- **A rule** has premises in any order, separated by commas or line breaks. Below them are a bar of three or more dashes with the rule's name, the conclusion, and a blank line.
- **A term** is a variable (`X`, `Env'`, or `_` for a new one each time), a 64-bit integer, a name (`int`), a name with parts (`arrow(A, B)`) or a list (`[]`, `[a, b]`, `[X | Rest]`). Names are ASCII, and `#` starts a comment.
- **A premise** is a relation or a side condition. `A = B` needs the whole of one side. `!=`, `<`, `<=`, `>` and `>=` need both. `A = B + C` and `A = B - C` need any two of the three, and `A = B * C` needs B and C.
- **An `example`** is a line of premises that should have an answer, and **a `counterexample`** is one that should have none.

A rule with no workable order is refused:

    $ out/rulefn run examples/refused.rules
    examples/refused.rules:8:37: rule T-Fun has no workable order for typeof(in, in, out): nothing can supply A or B
      typeof([bind(X, A) | G], Body, B) can't run as typeof(out, in, out), where nothing can supply T or _ in rule T-Var (line 4)

## Running examples

| Option | Default | Meaning |
|-|-|-|
| `--steps N` | 100000 | The most steps for one example. A step is trying a rule, running a statement or yielding an answer. |
| `--answers N` | 10 | The most distinct answers to find for one example. |
| `--width N` | 1000 | A longer value is cut short with `...`. |
| `--brief` | | Leaves out the derivations. |

Rules are tried in the order that they're written, depth first. So a rule that calls itself with the same inputs, as transitivity does, uses up the steps and hides the rules below it. Put it last. An example that's stopped before its first answer is *undecided*, and at the step limit the report names the busiest rule.

The exit code is 0 if every example passed, 1 if one failed, 2 if the file or the command line was rejected, 3 if none failed but one is undecided, and 4 if the output couldn't be written. A file named `-` is standard input.

The printed Python needs version 3.8 or later. It yields the same answers in the same order, but once for each derivation. It has no step limit and no limit on numbers, and Python's own limit on recursion applies.

## What's proved, and what's tested

These are proved, for every rule. They're about the statements that rulefn generates and runs, and not about their Python text.
- Generated code never reads a variable before it has a value.
- Every pattern becomes tests. Just one appearance of a variable gives it its value, and each other appearance in a pattern is part of an equality test.
- Two stored values are equal just when their terms are, building one never changes another, and a value splits into just the parts that would build it. Comparisons and arithmetic are exact, and only a result beyond 64 bits overflows.
- A rule's order has each of its premises once, after whatever supplies that premise's inputs, and each premise gets a statement. A call goes to the function for its relation and direction, with its inputs in order. A comparison has the operator and sides that were written, and arithmetic gives the one number that makes its equation true.
- A rule's code has nothing else in it, so no stray test can lose an answer.
- Given which directions can't be called, a rule is only refused if no order of its premises works. No order could supply a variable that the refusal names, and it names every variable that was left without a value.
- Every marked direction and every example gets a function, and a function has the code of each of its rules, in the order written.
- The search for each answer ends, and an example takes at most the steps that it's allowed. A search only finishes once every call has tried all of its rules.
- An example is undecided just when it was stopped before any answer, and otherwise passes or fails by whether it had one. Its summary line gives that verdict, and says "then stopped" whenever the search was cut short. Of a list of verdicts, the exit code is 0 just when all passed, and 1 just when one failed.

This is checked on every answer, before it's shown: each line of its derivation is an instance of the rule that it names, or a side condition that holds, and the answer has the values that were derived. Tests give that check wrong derivations of each kind, by pairing rules with other rules' code.

These are only tested:
- A rule is refused just when no order works, and the right variables are named. A model tries every order in every direction, on 10,000 generated files.
- A search that finishes has found every answer. A model tries every value of every variable.
- The printed Python gives the answers that `run` does. A script runs both, on the examples and on 1,000 generated files with recursion and unmarked directions. An example that a limit stops is compared on the answers that it found.
- Reading files, and the verdicts and wording of reports.
