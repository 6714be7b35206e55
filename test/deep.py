#!/usr/bin/env python3
"""Checks that the printed Python reaches as deep as `run` does, and says when it can't go on."""
import pathlib

from printed import load, rulefn

WHILE = (pathlib.Path(__file__).parent.parent / "examples" / "while.rules").read_text()

COUNT = """relation count(in, out)

--- Zero
count(0, 0)

N > 0, M = N - 1, count(M, K), R = K + 1
--- Next
count(N, R)

example count(12000, R)
"""

BELOW = """relation below(in, out)

N < 4
--- Here
below(N, N)

N > 1, M = N - 1, below(M, X)
--- Further
below(N, X)

example below(3000, X)
"""

ENDLESS = """relation p(in)

p(s(X))
--- Loop
p(X)

example p(z)
"""


def outcomes(rules):
    """Returns the answers and summaries that `run` prints, with its default limits."""
    lines = rulefn(rules, "run", "--brief").stdout.splitlines()
    return [line.strip() for line in lines if line.startswith("  ")]


def until_too_deep(answers):
    """Returns the answers that come before a RecursionError, which there has to be."""
    found = []
    try:
        for answer in answers:
            found.append(answer)
    except RecursionError:
        return found
    raise AssertionError("it ended as though there were no more answers")


def test_deep_derivations():
    assert outcomes(WHILE) == [
        "answer 1: S = [bind(n, 0), bind(sum, 20100)]", "passed: 1 answer in 43,276 steps",
    ]
    state = ("|", ("bind", "n", 0), ("|", ("bind", "sum", 20100), "[]"))
    assert list(load(WHILE)["example_1"]()) == [(state,)]

    assert outcomes(COUNT) == ["answer 1: R = 12000", "passed: 1 answer in 96,008 steps"]
    functions = load(COUNT)
    assert list(functions["example_1"]()) == [(12000,)]
    assert list(functions["count_io"](12000)) == [(12000,)]
    assert list(functions["count_io_Next"](N=12000)) == [(12000,)]

    assert outcomes(BELOW) == [
        "answer 1: X = 3", "answer 2: X = 2", "answer 3: X = 1", "passed: 3 answers in 27,000 steps",
    ]
    assert list(load(BELOW)["example_1"]()) == [(3,), (2,), (1,)]


def test_an_endless_rule_raises():
    assert outcomes(ENDLESS) == [
        "UNDECIDED: no answer in 100,000 steps, then stopped at the step limit, mostly in rule Loop (line 4)",
    ]
    functions = load(ENDLESS + "\n" + COUNT)
    assert until_too_deep(functions["example_1"]()) == []
    assert until_too_deep(functions["p_i"]("z")) == []
    assert list(functions["example_2"]()) == [(12000,)]


for name, test in list(globals().items()):
    if name.startswith("test_"):
        test()
