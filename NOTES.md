# Notes

## Open questions about the spec
- **Which language is the generated code in?** The spec doesn't say. It's Python, so that editors can read it and run it as it is.
- **May a premise use a direction that nobody marked?** The spec asks for a function for each *needed* direction, so yes: the command works one out if the relation's rules allow it. It tries the marked directions first.
- **Does one refused rule stop the whole file?** Yes. Without that rule, an example could be reported as having no answer when it has one.

## Rules that must always hold
1. Generated code never reads a variable before it has a value.
2. A variable that's repeated in a pattern becomes an equality test, and never gets a second value.
3. No premise of my rule is dropped, and none is computed before its inputs are there.
4. My rule is refused only if no order works, and then I'm told which variables nothing can supply.
5. Every answer follows from my rules, by the derivation that's shown with it.
6. An example never runs past the step limit, and I'm never told "no answer" or "that's all" about a search that was cut short.
7. The code that's printed gives the same answers as the examples that the command runs.
