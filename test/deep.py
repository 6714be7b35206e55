#!/usr/bin/env python3
"""Checks that the printed Python reaches as deep as `run` does, and says when it can't go on."""
import gc
import itertools
import random
import re
import sys
import threading
from concurrent.futures import ThreadPoolExecutor

from common import COUNT, example_file, run_tests
from printed import TOO_DEEP, check, collect, load, reports, rulefn

WHILE = example_file("while.rules")

LONG_COUNT = COUNT + "example count(12000, R)\n"

BELOW = """relation below(in, out)

N < 4
--- Here
below(N, N)

N > 1, M = N - 1, below(M, X)
--- Further
below(N, X)

example below(3000, X)
"""

SAME = """relation same(in, in)

--- Same
same(X, X)
"""

WRAP = """relation wrap(in, in, out)
relation agree(in, in, in)
relation differ(in, in, in)

--- Done
wrap(0, X, X)

N > 0, M = N - 1, wrap(M, s(X), Y)
--- Again
wrap(N, X, Y)

wrap(N, A, X), wrap(N, B, Y), X = Y
--- Agree
agree(N, A, B)

wrap(N, A, X), wrap(N, B, Y), X != Y
--- Differ
differ(N, A, B)

example agree(1200, z, z)
example differ(1200, z, y)
counterexample differ(1200, z, z)
"""

ENDLESS = """relation p(in)

p(s(X))
--- Loop
p(X)

example p(z)
"""


def outcomes(rules):
    """Returns the answers and summaries that `run` prints, with its default limits."""
    lines = rulefn(rules, "run", "--brief").stdout.splitlines()
    return [line.strip() for line in lines if line.startswith("  ")]


def test_deep_derivations():
    assert outcomes(WHILE) == [
        "answer 1: S = [bind(n, 0), bind(sum, 20100)]", "passed: 1 answer in 43,276 steps",
    ]
    state = ("|", ("bind", "n", 0), ("|", ("bind", "sum", 20100), "[]"))
    assert list(load(WHILE)["example_1"]()) == [(state,)]

    assert outcomes(LONG_COUNT) == ["answer 1: R = 12000", "passed: 1 answer in 96,008 steps"]
    functions = load(LONG_COUNT)
    assert list(functions["example_1"]()) == [(12000,)]
    assert list(functions["count_io"](12000)) == [(12000,)]
    assert list(functions["count_io_Next"](N=12000)) == [(12000,)]

    assert outcomes(BELOW) == [
        "answer 1: X = 3", "answer 2: X = 2", "answer 3: X = 1", "passed: 3 answers in 27,000 steps",
    ]
    assert list(load(BELOW)["example_1"]()) == [(3,), (2,), (1,)]


def test_an_endless_rule_raises():
    assert outcomes(ENDLESS) == [
        "UNDECIDED: no answer in 100,000 steps, then stopped at the step limit, mostly in rule Loop (line 4)",
    ]
    functions = load(ENDLESS + "\n" + LONG_COUNT)
    assert collect(functions["example_1"]()) == [TOO_DEEP]
    assert collect(functions["p_i"]("z")) == [TOO_DEEP]
    assert list(functions["example_2"]()) == [(12000,)]


def test_an_example_without_variables_ends_at_its_answer():
    rules = "relation sub(in, out)\n--- Int\nsub(int, top)\n\nsub(A, B), sub(B, C)\n--- Trans\nsub(A, C)\n\n"
    rules += "example sub(int, top)"
    assert re.fullmatch(r"passed: 1 answer in \d+ steps", outcomes(rules)[-1])
    functions = load(rules)
    assert list(functions["example_1"]()) == [()]
    assert list(functions["sub_ii"]("int", "top")) == [()]


def random_ring(rng):
    """Returns relations r0, r1 and so on, which call one another until their input has counted down.
    Each call may have other premises around it, and answers or dead ends beside it."""
    def side_calls():
        return rng.choice([[], [], ["ok(N)"], ["ok(N)"] * 20, ["pick(P)", "P = 1"]])

    size = rng.randint(1, 3)
    paragraphs = ["relation ok(in)", "--- Ok\nok(_)", "relation pick(out)"]
    paragraphs += [f"--- Pick{number}\npick({number})" for number in range(3)]
    paragraphs += [f"relation r{at}(in, out)" for at in range(size)]
    for at in range(size):
        result = rng.choice(["R = K", "R = K + 1", "R = K + N"])
        recursion = ["N > 0", "M = N - 1", *side_calls(), f"r{(at + 1) % size}(M, K)", *side_calls(), result]
        rules = [
            f"{', '.join(recursion)}\n--- Down\nr{at}(N, R)",
            f"N < {rng.choice([0, 1, 1, 4])}\n--- Base\nr{at}(N, N)",
        ]
        paragraphs += rng.sample(rules, 2)
    return "\n\n".join(paragraphs)


def test_any_recursion_goes_as_deep_as_run_can_finish():
    for seed in range(40):
        ring = random_ring(random.Random(seed))
        depth = 100 * 100_000 // reports(f"{ring}\n\nexample r0(100, R)")[0].steps
        while (report := reports(f"{ring}\n\nexample r0({depth}, R)")[0]).stop:
            depth = depth * 49 // 50
        functions = load(f"{ring}\n\nexample r0({depth}, R)")
        report.check(functions["example_1"]())
        report.check(functions["r0_io"](depth))


def test_a_long_list_is_walked_to_its_end():
    items = ", ".join(["a"] * 16_000)
    lists = re.sub(r"(?m)^(counter)?example.*", "", example_file("lists.rules"))
    assert check(f"{lists}\nexample append([{items}], [b], L)", steps=100_000) == {"finished": 1}


def test_a_long_rule_needs_no_more_of_the_stack():
    goals = ", ".join(["ok(a)"] * 2000)
    functions = load(f"relation ok(in)\n--- Ok\nok(_)\n\nexample X = 1, {goals}")
    recursion_limit = sys.getrecursionlimit()
    sys.setrecursionlimit(50)
    try:
        assert list(functions["example_1"]()) == [(1,)]
    finally:
        sys.setrecursionlimit(recursion_limit)


def test_the_limit_is_exact_and_can_be_raised():
    # Every call takes a step, so `run` can't get deeper than its steps.
    steps = reports(ENDLESS)[0].steps
    functions = load(COUNT)
    assert list(functions["count_io"](steps - 1)) == [(steps - 1,)]
    assert collect(functions["count_io"](steps)) == [TOO_DEEP]
    functions["max_depth"] = 2 * steps
    assert list(functions["count_io"](2 * steps - 1)) == [(2 * steps - 1,)]
    assert collect(functions["count_io"](2 * steps)) == [TOO_DEEP]


def test_answers_come_before_the_limit_is_met():
    functions = load(ENDLESS + "relation q(out)\n--- A\nq(a)\n\np(z)\n--- B\nq(b)\n\n--- C\nq(c)")
    assert collect(functions["q_o"]()) == [("a",), TOO_DEEP]


def test_callers_on_small_stacks_may_stop_after_any_answer():
    functions = load(BELOW)

    def caller(count, should_close):
        first, second = functions["below_io"](20_000), functions["example_1"]()
        found = list(itertools.islice(zip(first, second), count))
        if should_close:
            first.close()
        del first, second
        gc.collect()
        return found == [((number,), (number,)) for number in (3, 2, 1)[:count]]

    recursion_limit = sys.getrecursionlimit()
    threading.stack_size(256 * 1024)
    with ThreadPoolExecutor(4) as pool:
        assert all(pool.map(caller, [0, 1, 2, 3, 4] * 2, [False] * 5 + [True] * 5))
    assert sys.getrecursionlimit() == recursion_limit


def test_long_values_are_compared():
    start = "a, " * 1499
    rules = f"{SAME}\nexample same([{start}a], [{start}a])\ncounterexample same([{start}a], [{start}b])"
    assert outcomes(rules) == ["answer 1: it holds", "passed: 1 answer in 6 steps", "passed: no answer in 4 steps"]
    functions = load(rules)
    assert [list(functions[f"example_{number}"]()) for number in (1, 2)] == [[()], []]

    assert outcomes(WRAP) == [
        "answer 1: it holds", "passed: 1 answer in 16,815 steps",
        "answer 1: it holds", "passed: 1 answer in 16,814 steps",
        "passed: no answer in 16,816 steps",
    ]
    functions = load(WRAP)
    assert [list(functions[f"example_{number}"]()) for number in (1, 2, 3)] == [[()], [()], []]


# Each way that a rule can compare X with Y.
COMPARISONS = [
    "X = Y", "X != Y", "same(X, Y)", "f(X, 1) = f(Y, 1)", "[a, X] != [a, Y]", "pair(Z, Z) = pair(X, Y)",
    "[Y, Z] = [X, a]", "X = z", "0 != X", "X != []", "X = f(a)",
]

# Ways to make a value of one that's smaller. The last ones double the number of leaves.
LAYERS = [
    "s(X)", "[N | X]", "[X]", "f(X, N)", "f(g(a), X)", "[a, [b], c | X]",
    "pair(X, X)", "[X, s(X) | X]",
]

# Two of these may differ in kind, name, number of parts or a part.
CORES = ["z", "y", "0", "1", "[]", "[z]", "f", "f(z)", "g(z)", "f(z, z)", "f(0)"]


def test_any_comparison_of_any_values_agrees_with_run():
    outcomes_seen = set()
    for seed, layer in enumerate(LAYERS * 2):
        rng = random.Random(seed)
        paragraphs = [
            SAME, "relation grow(in, in, out)\nrelation holds(in, in, in, in, in)", "--- Done\ngrow(0, X, X)",
            f"N > 0, M = N - 1, grow(M, {layer}, Y)\n--- Again\ngrow(N, X, Y)",
        ]
        for at, comparison in enumerate(COMPARISONS):
            paragraphs.append(f"grow(M, A, X), grow(N, B, Y), {comparison}\n--- C{at}\nholds({at}, M, A, N, B)")
            size, core = rng.choice([0, 2, 60, 1100, 1100, 3000]), rng.choice(CORES)
            other_size, other_core = rng.choice([(size, core), (size + 1, core), (size, rng.choice(CORES))])
            paragraphs.append(f"example holds({at}, {size}, {core}, {other_size}, {other_core})")
        rules = "\n\n".join(paragraphs)
        functions = load(rules)
        for number, report in enumerate(reports(rules), 1):
            assert not report.stop
            report.check(functions[f"example_{number}"]())
            outcomes_seen.add((number, bool(report.answers)))
    assert outcomes_seen >= set(itertools.product(range(1, 8), [True, False])), outcomes_seen


def test_a_callers_values_may_be_far_deeper_than_calls():
    functions = load(SAME)
    first, second, third = (functions["cons"](*["a"] * 300_000, last, "[]") for last in "aab")
    assert list(functions["same_ii"](first, second)) == [()]
    assert list(functions["same_ii"](first, third)) == []


def test_a_shared_part_is_compared_with_each_part_that_it_meets():
    same = load(SAME)["same_ii"]
    shared = ("s", ("s", "z"))
    for parts in itertools.product(["z", "y"], repeat=3):
        left, right = ("f", shared, shared, shared), ("f", *(("s", ("s", part)) for part in parts))
        assert list(same(left, right)) == list(same(right, left)) == [()] * (left == right)


run_tests(globals())
