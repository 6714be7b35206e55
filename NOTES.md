# Notes

## Open questions about the spec
- **Should the printed code yield an answer once for each derivation?** It does, where `run` shows it once. The exception is a function with no outputs, which has to end at its first answer as `run` does. The alternative is to remember every answer, and skip repeats.

## Rules that must always hold
1. Generated code never reads a variable before it has a value.
2. A variable that's repeated in a pattern becomes an equality test, and never gets a second value.
3. No premise of my rule is dropped, and none is computed before its inputs are there.
4. My rule is refused only if no order works, and then I'm told which variables nothing can supply.
5. Every answer follows from my rules, by the derivation that's shown with it.
6. An example never runs past the step limit, and I'm never told "no answer" or "that's all" about a search that was cut short.
7. The code that's printed gives the same answers as the examples that the command runs. At the default step limit, that's so however deep the derivation or long the value.
8. When the printed code can't go deeper, it tells me so. It never crashes, and never passes that off as "no answer".

## Other rules that a user would notice
- The printed code is Python. A rule with more than 16 calls goes on in a further function after each 16, since Python limits how loops nest, and that counts as a call toward `max_depth`.
- One refused rule stops the whole file, since without that rule an example could be reported as having no answer when it has one.
- A premise may use a direction that nobody marked, if the relation's rules allow it, but only when no premise is ready in a marked direction. That's so even where an editor then has to mark another: with `nat(out)` marked, `nat(N), add(N, M, s(z))` counts up without end, until `add(out, out, in)` is marked too.
- Of the premises that are ready, comparisons go first. Then come arithmetic and calls that have a marked direction's inputs, and last other calls. Within each of those two, a call with no inputs comes last. Ties go in the order written.
- A call is passed every argument whose variables are all known, even in a position that's marked `out`. An argument that's only partly known is an output, and is matched afterward.
- A refusal blames only the rule that's at fault, and not the rules that call it. Every refusal is reported, but only the first syntax error.
- `<`, `<=`, `>`, `>=` and arithmetic don't hold of anything but numbers. A result that doesn't fit in 64 bits stops that example, and the report says so.
- An answer with several derivations is shown once, with the first. An example with no named variables stops at its first answer.
- An example that has an answer passes even if a limit then stops it, and the report says that it was stopped.
- A derivation shows premises in the order written. Past 40 levels, a line gives its depth as a number in place of more indentation.
- Two rules of one relation can't share a name. A relation with no rules has no answers.
- `relation`, `example` and `counterexample` can't name a relation, or begin a rule.
- A line may end with LF, CR LF or CR.
- Terms nest at most 1,000 deep in a file, so that reading one can't overflow the stack. A list's length doesn't count, and computed values have no such limit.
