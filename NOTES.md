# Notes

## Open questions about the spec
- **Which rule is blamed where several only hold one another up?** Each needs another in a direction that it can't run in, so mending any might do, and none has a fault of its own. The file has to get a complaint, so all of those are named, but not the other rules and examples that they hold up.

## Rules that must always hold
1. Generated code never reads a variable before it has a value.
2. A variable that's repeated in a pattern becomes an equality test, and never gets a second value.
3. No premise of my rule is dropped, and none is computed before its inputs are there.
4. My rule is refused only if no order works, and then I'm told which variables nothing can supply.
5. Every answer follows from my rules, by the derivation that's shown with it.
6. An example never runs past the step limit, and I'm never told "no answer" or "that's all" about a search that was cut short.
7. The code that's printed gives the same answers as the examples that the command runs. At the default step limit, that's so however deep the derivation or long the value.
8. When the printed code can't go deeper, it tells me so. It never crashes, and never passes that off as "no answer".
9. Remembering never loses or invents an answer. A search that finishes has found just the answers that follow from my rules, whether or not a known output was passed in.
10. If an example leads to finitely many different calls and answers, and every loop has a remembered relation, then it finishes, given enough steps, in whatever order I wrote the rules.
11. No line of a derivation rests on itself, even by way of "as above".
12. A unique example that shows two answers never passes.
13. The printed code never passes off a value that isn't a term as "no answer".
14. In a file with a remembered relation, no answer shows a judgment's premises twice.

## Other rules that a user would notice
- The printed code is Python. A rule with more than 16 calls goes on in a further function after each 16, since Python limits how loops nest, and that counts as a call toward `max_depth`.
- One refused rule stops the whole file, since without that rule an example could be reported as having no answer when it has one.
- A premise may use a direction that nobody marked, if the relation's rules allow it, but only when no premise is ready in a marked direction. That's so even where an editor then has to mark another: with `nat(out)` marked, `nat(N), add(N, M, s(z))` counts up without end, until `add(out, out, in)` is marked too.
- Of the premises that are ready, comparisons go first. Then come arithmetic and calls that have a marked direction's inputs, and last other calls. Within each of those two, a call with no known argument comes last. Ties go in the order written.
- A call is passed every argument whose variables are all known, even in a position that's marked `out`, except round a remembered loop, as README.md says. An argument that's only partly known is an output, and is matched afterward.
- Whether a premise can lead back to its own rule only goes by which relations call which, in any direction and with any arguments. The conclusion's inputs are those of the direction that the rule is being run in, marked or not.
- A rule or an example is blamed if it would have no order even with the other blamed rules mended, and it's told just what it would lack then. A mended rule is taken to work in every direction. Every rule that's at fault is reported, but only the first syntax error.
- `<`, `<=`, `>`, `>=` and arithmetic don't hold of a variable whose value isn't a number. A result that doesn't fit in 64 bits stops that example, and the report says so.
- An answer with several derivations is shown once, with the first. An example with no named variables stops at its first answer.
- A remembered call is only worked on while a caller is asking it for another answer. So where there's no loop, remembering only changes the order of answers if it changes what a premise is passed. In a loop, a premise that has run out of answers waits, and goes on once the call that it's in has tried all of its rules.
- A remembered call with no outputs ends at its first answer, since it can have no other.
- In a file with a remembered relation, a judgment has one derivation throughout an example, which is the first that an answer completed for it.
- In a file with no remembered relation, a judgment may appear below itself, by another derivation: `sub(a, b)` by transitivity can rest on `sub(a, b)` by a rule of its own.
- A loop only gets the note if the search is in it when it's stopped, or began a rule in it during the last half of its steps. So a loop that answered early, and was then left alone, gets none.
- An example that isn't unique passes once it has an answer, and a unique one fails once it has two, even if a limit then stops it. The report says that it was stopped.
- A unique example with no named variable is reported as a syntax error, at its first goal.
- A derivation shows premises in the order written. Past 40 levels, a line gives its depth as a number in place of more indentation.
- Two rules of one relation can't share a name. A relation with no rules has no answers.
- `relation`, `example` and `counterexample` can't name a relation, or begin a rule. `unique` is only special just before one of the last two, on the same line.
- A line may end with LF, CR LF or CR.
- Terms nest at most 1,000 deep in a file, so that reading one can't overflow the stack. A list's length doesn't count, and computed values have no such limit.
