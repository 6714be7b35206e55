# rulefn

rulefn is for the editors of a standard that defines its language by inference rules, which say that a conclusion holds if certain premises do. It lets you run those rules on examples before you publish them.

You mark which positions of each relation are inputs. A choice of inputs is called a *direction*. rulefn finds an order in which each rule's premises can be computed, turns its patterns into tests, and generates a function for each direction that's needed. It can run your examples and show the rules that justified each answer, or print the functions as Python.

## A first run

Build the command. This also runs its proofs and tests, so it takes a few minutes.

    stet release -o out/rulefn

The file examples/lists.rules has two rules for joining lists, and four examples:

    # One definition of append, run in several directions.
    relation append(in, in, out)

    ----------------- Append-Nil
    append([], Ys, Ys)

    append(Xs, Ys, Zs)
    ------------------------------ Append-Cons
    append([X | Xs], Ys, [X | Zs])

    example append([a], [b, c], Whole)
    example append(Front, Back, [a, b])
    example append(Half, Half, [a, b, a, b])
    counterexample append(_, [c], [a, b])

`run` searches for each example's answers, and shows how they were derived:

    $ out/rulefn run examples/lists.rules
    line 11: example append([a], [b, c], Whole)
      answer 1: Whole = [a, b, c]
        append([a], [b, c], [a, b, c])  by Append-Cons
          append([], [b, c], [b, c])  by Append-Nil
      passed: 1 answer in 14 steps

    line 12: example append(Front, Back, [a, b])
      answer 1: Front = [], Back = [a, b]
        append([], [a, b], [a, b])  by Append-Nil
      answer 2: Front = [a], Back = [b]
        append([a], [b], [a, b])  by Append-Cons
          append([], [b], [b])  by Append-Nil
      answer 3: Front = [a, b], Back = []
        append([a, b], [], [a, b])  by Append-Cons
          append([b], [], [b])  by Append-Cons
            append([], [], [])  by Append-Nil
      passed: 3 answers in 22 steps

    line 13: example append(Half, Half, [a, b, a, b])
      answer 1: Half = [a, b]
        append([a, b], [a, b], [a, b, a, b])  by Append-Cons
          append([b], [a, b], [b, a, b])  by Append-Cons
            append([], [a, b], [a, b])  by Append-Nil
      passed: 1 answer in 42 steps

    line 14: counterexample append(_, [c], [a, b])
      passed: no answer in 16 steps

    4 passed, 0 failed, 0 undecided

Only the first example goes in the direction that was marked. rulefn worked out the others' directions from the same two rules.

`out/rulefn code examples/lists.rules` prints [the functions](#the-printed-code) instead. There are more files to try in examples/.

## A file of rules

- **A relation** is declared before it's used, once for each direction that has to work. A declaration may end with [`remembered`](#remembering-a-relations-calls).
- **A rule** has premises in any order, separated by commas or line breaks. Below them are a bar of three or more dashes with the rule's name, the conclusion, and a blank line.
- **A term** is a variable (`X`, `Env'`, `_Rest`, or `_` for a new one each time), a 64-bit integer, a name (`int`), a name with parts (`arrow(A, B)`) or a list (`[]`, `[a, b]`, `[X | Rest]`). Names are ASCII, and `#` starts a comment.
- **A premise** is a relation or a side condition. `A = B` needs the whole of one side. `!=`, `<`, `<=`, `>` and `>=` need both. `A = B + C` and `A = B - C` need any two of the three, and `A = B * C` needs B and C. Only numbers and variables may be written in arithmetic, or beside `<`, `<=`, `>` or `>=`. So `T = unsigned-int` is a syntax error, since a name has no hyphens.
- **An `example`** is a line of premises that should have an answer, and **a `counterexample`** is one that should have none. After a comma, either may go on to the next line, and then needs a blank line between it and a rule.
- **A [`unique example`](#saying-that-an-answer-is-the-only-one)** should have just one answer.

There's no limit on the number of directions. Rules that shuffle many positions can need very many: one relation with 20 positions took 10 s and 3.5 GB.

A rule with no workable order is refused:

    $ out/rulefn run examples/refused.rules
    examples/refused.rules:8:37: rule T-Fun has no workable order for typeof(in, in, out): nothing can supply A or B
      typeof([bind(X, A) | G], Body, B) can't run as typeof(out, in, out), where nothing can supply T or _ in rule T-Var (line 4)

A rule or an example that's only held up by another refused rule isn't blamed. Where rules hold one another up, and none has a fault of its own, they're all named, but not the others that they hold up. Telling these apart can take time with the square of the number of faulty rules: 4,000 in one relation that each called it backward took 13 s.

## Running examples

| Option | Default | Meaning |
|-|-|-|
| `--steps N` | 100000 | The most steps for one example. A step is trying a rule, running a statement, yielding an answer or asking a remembered call for one. |
| `--answers N` | 10 | The most distinct answers to find for one example. |
| `--width N` | 1000 | A longer value is cut short with `...`, so two different answers can look alike. |
| `--brief` | | Leaves out the derivations. |
| `--plain` | | Leaves ` in N steps` out of each summary, so that two drafts' reports can be compared. |

Rules are tried in the order that they're written, depth first. So a rule that calls itself with the same inputs, as transitivity does, uses up the steps and hides the rules below it, unless its relation is remembered. An example that's stopped before its first answer is *undecided*, and at the step limit the report names the busiest rule, going by the calls that it made and the answers that it got from them. It names none if the example's own goals were busier. An example that isn't unique passes once it has an answer, even if a limit then stops it, and its summary says "then stopped".

The step limit counts only steps. Time and memory also grow with the size of the terms that a step builds: an endless rule that adds 1,000 items to a list in each call took 10 s and 3 GB to reach the default limit.

The exit code is 0 if every example passed, 1 if one failed, 2 if the file or the command line was rejected, 3 if none failed but one is undecided, and 4 if the output couldn't be written. A file named `-` is standard input. Through a pipe, output is buffered, so an interrupted run may not show the examples that had finished.

## Saying that an answer is the only one

    unique example typeof([], num(1), T)

This catches rules that overlap by mistake. It's searched and shown as any example is, and only its verdict and summary differ:

| It finds | Summary |
|-|-|
| one answer, and the search finishes | `passed: 1 answer and no other in 19 steps` |
| one answer, and is then stopped | `UNDECIDED: 1 answer in 50 steps, then stopped at the step limit` |
| two or more | `FAILED: 2 answers in 31 steps` |
| none | the same as any example's |

A search that was stopped might have had another answer, so a unique example can't pass under `--answers 1`.

Answers differ when a named variable does. Two derivations of one answer count once, and what `_` stands for doesn't count. So a unique example needs a named variable, or the file is rejected. A counterexample can't be unique, and elsewhere `unique` is a name like any other. In the printed code, a unique example is numbered with the others, and its function yields what theirs would.

## Remembering a relation's calls

    relation sub(in, out) remembered

Two calls are *alike* if they have the same relation, direction and inputs. A call of a remembered relation reuses the answers of an earlier one that's alike, even one that's still being worked out. It gives each distinct answer once, as soon as it's found. On any one declaration, the word covers all of the relation's directions. It changes neither the order of premises nor what's refused, though it can change [what a premise is passed](#a-known-output-in-a-loop), and nothing is remembered from one example to the next.

**When to use it.**
- Where a call leads to one that's alike, which is a *loop*. Transitivity, symmetry and left recursion all do that (see examples/subtyping.rules). One remembered relation anywhere in a loop ends it. If every loop has one, an example with finitely many different calls and answers finishes, given enough steps, whatever the order of the rules. When the step limit stops an example in a loop that has none, the report says so:

      note: sub calls itself with the same inputs, and isn't remembered

- Where the same call is made many times, as in `fib`.

It's no help to a recursion whose inputs keep changing. And the search is still depth first, so a rule with endless answers hides the rules below it.

**What it costs.**
- It takes more steps. A remembered call takes about two more if it's asked for all of its answers. Every way of combining answers is still tried once, so transitivity takes about 4,000 steps over a chain of 20 classes, and 2n³ where n classes all reach one another. Relations that aren't remembered still give an answer for each derivation, so several in a loop can multiply the work.
- It takes more memory. Calls, answers and the work that led to them are kept until the example ends. That's up to about 300 bytes a step for small terms: an endless remembered recursion took 5 s and 3 GB for 10 million steps.
- The printed code, in a file with any remembered relation, has a nested function in place of each loop. A remembered call takes about three times the time and memory of another, and what's remembered is kept until your call ends.

**In a derivation,** if the file has any remembered relation, every judgment that has premises is shown whole once in each answer. Each later use is one line, such as `fib(2, 1)  by Sum, as above`.

### A known output in a loop

A premise is usually passed every argument that's known, even in a position that's marked `out`. In a loop, that could make each call a new one:

    relation typeof(in, out) remembered

    typeof(E, ref(T))
    ----------------- Deref
    typeof(E, T)

`typeof(x, int)` would ask for `typeof(x, ref(int))`, that for `typeof(x, ref(ref(int)))`, and so on. So there's an exception, for a premise that has a marked direction's inputs and can lead back to its own rule through a remembered relation. Beyond the inputs of each mark that it fits, it's passed only variables from the conclusion's inputs, and terms with no variables. Any other known argument is worked out by the call, and then compared. Deref asks for all the types of `E`, and compares each with `ref(T)`. This can change an example's steps, and the order of its answers.

**The limit.** No rule can always tell which way ends. If the call has endless answers without that argument, the search doesn't finish, though it might have with it:

    relation even(out) remembered

    ------- Zero
    even(0)

    N > 1, M = N - 2, even(M)
    ------------------------- Next
    even(N)

Here `counterexample even(5)` is undecided, since it looks for 3 among all the even numbers. **Marking a direction has its inputs passed,** so with `relation even(in)` as well, it counts down and passes.

## The printed code

The printed Python needs version 3.8 or later. Each function returns a generator, which yields the answers that `run` finds in the same order. A remembered relation yields each answer once, and any other yields it once for each derivation, in which a remembered premise's answer counts once. Each call that you make starts with nothing remembered, and affects no other. A generator ends where `run` finishes, so a function with no outputs ends at its first answer. You needn't set anything up, and may stop after any answer. There's no step limit, and no limit on numbers.

**Inputs have to be terms.** A number is an `int`, a name is a `str` that could be written as a name in a file, `f(a, 1)` is `("f", "a", 1)`, the empty list is `"[]"`, and `[a, b]` is `cons("a", "b", "[]")`. Anything else, at any depth, raises `TypeError` as you call the function. That includes Python's own lists, `True`, `1.0`, `"X"`, `("f",)` and subclasses such as a named tuple. The check looks once at each distinct part of your inputs.

**Calls may nest 100,000 deep,** counting the one that you make. That's deeper than `run` can get in its default steps, and Python's own limit on recursion plays no part. A call that would go deeper raises `RecursionError`. As any exception does, that ends the generator, so to try again, call the function again. To raise the limit, set the module's `max_depth`. To keep up with `run --steps N`, N is enough:

    import lists                    # from: rulefn code examples/lists.rules > lists.py
    lists.max_depth = 1_000_000
    print(next(lists.append_iio(lists.cons("a", "[]"), "[]")))

**Values of any length or depth can be compared.** That takes time for each of their parts, where `run` takes one step. Python's own `==`, `hash` and `repr` recurse, so compare deep answers with the module's `are_equal`.

## What's proved, and what's tested

Something that's *proved* holds for every file. Something that's *only tested* has held for the files that were tried. The proofs start from the rules as they were read, so reading the file is only tested. So are wording the report and printing the Python, except where this section says more.

`stet prove` checks the proofs, and `stet test --scripts` runs the tests.

### The generated code
These are proved for every file that's accepted:
- Every marked direction and every example gets a function, which has the code of each of its rules in the order written. It's remembered just when its relation is.
- The code never reads a variable before it has a value.
- Every pattern becomes tests. One appearance of a variable gives it its value, and each other appearance in a pattern is part of an equality test.
- Each premise gets a statement. A call goes to the function for its relation and direction, with its inputs in order. A comparison is made as it was written, and arithmetic is solved for the one number that makes it true.
- A rule's code yields the rule's outputs, and does nothing that the rule doesn't ask for.

It's only tested that marked directions are used wherever they allow an order, and that each call is passed just the arguments that it should be. That includes [a known output in a loop](#a-known-output-in-a-loop).

### Refusals
It's proved that when rulefn finds no order for a rule's premises, there's none that keeps to the directions that it found workable. No such order could supply a variable that it names, and it names every variable that was left without a value.

Finding which directions are workable, and choosing which rules to report, are only tested. They're compared with a slow model that tries every order in every direction. Where rules hold one another up, the model only checks that each complaint is true, and that mending the rules that are named would be enough.

### The search
It's proved that the search makes each of these moves correctly:
- No step skips a rule, and a call isn't given up until it has tried all of its rules. A search only finishes when the example has no call left to try.
- A remembered call keeps each new answer once, in the order found, and gives them to a caller one at a time.
- A caller that has seen them all either starts the work that could find more, or waits. A new answer wakes every caller that's waiting for it, and none is lost.

The exception is a remembered call that can have no more answers. Its remaining work is dropped, and nobody waits for it. That this only happens to a call with no outputs, once it has its answer, is only tested.

Values are proved too. Two are equal just when their terms are, building one never changes another, and one splits into just the parts that would build it. Comparisons and arithmetic are exact, and only a result beyond 64 bits overflows.

**It's only tested that these moves together find every answer,** and "no answer" and "and no other" both depend on that. The answers to generated files are compared with a slow model that tries every value of every variable. Those tests also check that remembering loses and invents no answer, and that a search finishes if each loop has a remembered relation. The note about a loop and the naming of the busiest rule are only tested as well.

### Limits and verdicts
These are proved:
- The search for each answer ends, and an example takes at most the steps that it's allowed. Checking and printing a derivation take no steps, so the limit doesn't cover them.
- Each example is run once. Unless it's unique, it's undecided just when it was stopped before any answer, and otherwise passes or fails by whether it had one.
- A unique example passes just when its search found an answer, found no different one and wasn't cut short. It fails just when the search found two that differ, or finished with none. One that shows two answers never passes.
- An example's summary gives its verdict, and says "then stopped" whenever its search was cut short. An example with no named variables isn't cut short by ending at its first answer, since it can have no other.
- The exit code for those verdicts is 0 just when all passed, and 1 just when any failed.

It's only tested that answers are told apart by just their named variables, and that the command prints each summary and exits with that code.

### Derivations
Each answer's derivation is checked as the program runs. Every line has to be an instance of the rule that it names, or a side condition that holds, and the answer has to have the values that were derived. If not, rulefn panics. It's proved that no answer is shown until this check has passed, but the check itself is only tested.

It's proved that no line of a stored derivation rests on itself, even by way of "as above". Printing it is only tested. In a file that remembers nothing, the same judgment may still appear lower down, derived another way.

In a file with a remembered relation, it's proved that listing an answer's lines never goes into one judgment's premises twice. It's only tested that the file is recognized as one, that no judgment appears below itself there, and that each later use says "as above".

### The printed Python
None of this is proved. Scripts run the printed code beside `run`, on the example files and on generated ones, and check these things:
- It gives the same answers in the same order, with or without remembering, and ends where `run` finishes. An example that a limit stops is only compared on the answers that it found.
- It reaches as deep as `run` does, and compares deep values as `run` does. Past its limit it raises an error, and never just ends.
- It raises an error for an input that isn't a term, and takes any that is.

### Other checks as it runs
Three more things are checked on every run and not proved, and rulefn would panic if one failed. Each direction that's called has a function, a file that's refused gets at least one complaint, and a value is only built from or split in the store that has it.
