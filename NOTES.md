# Notes

## Rules that must always hold
1. Generated code never reads a variable before it has a value. No premise of my rule is dropped, and none is computed before its inputs are there.
2. A variable that's repeated in a pattern becomes an equality test, and never gets a second value.
3. My rule is refused only if no order works, and then I'm told which variables nothing can supply.
4. Every answer follows from my rules, by the derivation that's shown with it. A search that finishes has found every answer that follows, whatever was remembered, and whether or not a known output was passed in.
5. No line of a derivation rests on itself, even by way of "as above". In a file with a remembered relation, no answer shows a judgment's premises twice.
6. An example never runs past the step limit, and I'm never told "no answer" or "that's all" about a search that was cut short.
7. A unique example that shows two answers never passes.
8. If an example leads to finitely many different calls and answers, and every loop has a remembered relation, then it finishes, given enough steps, in whatever order I wrote the rules.
9. The code that's printed gives the same answers as the examples that the command runs. At the default step limit, that's so however deep the derivation or long the value.
10. When the printed code can't go deeper, or is given a value that isn't a term, it tells me so. It never crashes, and never passes either off as "no answer".

## Other rules that a user would notice

### Reading a file
- Only the first syntax error is reported. A unique example with no named variable is one, at its first goal.
- Two rules of one relation can't share a name. A relation with no rules has no answers.
- `relation`, `example` and `counterexample` can't name a relation, or begin a rule. `unique` is only special just before one of the last two, on the same line.
- A line may end with LF, CR LF or CR.
- Terms nest at most 1,000 deep in a file, so that reading one can't overflow the stack. A list's length doesn't count, and computed values have no such limit.

### Ordering premises
- Of the premises that are ready, comparisons go first. Then come arithmetic and calls that have a marked direction's inputs, and last other calls. Within each of those two, a call with no known argument comes last. Ties go in the order written.
- So a premise only uses a direction that nobody marked when no premise is ready in a marked one. That's so even where an editor then has to mark another: with `nat(out)` marked, `nat(N), add(N, M, s(z))` counts up without end, until `add(out, out, in)` is marked too.
- An argument is known if all of its variables are. One that's only partly known is an output, and is matched afterward.
- For a known output in a loop, whether a premise can lead back to its own rule only goes by which relations call which, in any direction and with any arguments. The conclusion's inputs are those of the direction that the rule is being run in, marked or not.

### Refusals
- One refused rule stops the whole file, since without that rule an example could be reported as having no answer when it has one.
- A rule or an example is blamed if it would have no order even with the other blamed rules mended, and it's told just what it would lack then. A mended rule is taken to work in every direction. Every rule that's at fault is reported.
- Rules that only hold one another up are all named, and not the other rules and examples that they hold up. Each needs another in a direction that it can't run in, so mending any might do.

### Searching
- `<`, `<=`, `>`, `>=` and arithmetic don't hold of a variable whose value isn't a number. A result that doesn't fit in 64 bits stops that example, and the report says so.
- An example with no named variables ends at its first answer, and so does a remembered call with no outputs, since neither can have another.
- A remembered call is only worked on while a caller is asking it for another answer. So where there's no loop, remembering only changes the order of answers if it changes what a premise is passed. In a loop, a premise that has run out of answers waits, and goes on once the call that it's in has tried all of its rules.

### The report
- An answer with several derivations is shown once, with the first. In a file with a remembered relation, a judgment has one derivation throughout an example, which is the first that an answer completed for it.
- A derivation shows premises in the order written. Past 40 levels, a line gives its depth as a number in place of more indentation.
- A loop only gets the note if the search is in it when it's stopped, or began a rule in it during the last half of its steps. So a loop that answered early, and was then left alone, gets none.

### The printed code
- After each 16 calls, the rest of a rule goes on in a further function, since Python limits how loops nest. That counts as a call toward `max_depth`.
