#!/usr/bin/env python3
"""Checks that the printed Python remembers just as `run` does."""
import collections
import gc
import itertools
import random
import threading
from concurrent.futures import ThreadPoolExecutor

from common import COUNT, example_file, run_tests
from printed import TOO_DEEP, check, collect, load, reports, show, time_limit

SUBTYPING = example_file("subtyping.rules")

REMEMBERED_COUNT = COUNT.replace("count(in, out)", "count(in, out) remembered")

NATURALS = "relation nat(out) remembered\nnat(N)\n--- Next\nnat(s(N))\n\n--- Zero\nnat(z)\n\n"


def random_graphs(rng):
    """Returns rules about relations r0 to r3, and the facts that follow. Every loop is remembered."""
    remembered = [rng.random() < 0.7 for _ in range(4)]
    nodes = rng.choice([["a", "b", "c"], ["0", "1", "a", "f(0)", "f(a)", "[a]"]])
    rules = []
    for owner in range(4):
        callees = [at for at in range(4) if remembered[at] or remembered[owner] or at < owner]
        rules += [(owner, rng.choices(nodes, k=2), []) for _ in range(rng.randrange(4))]
        for _ in range(rng.randrange(4) if callees else 0):
            form = rng.choice(["AC", "CA", "AB BC", "AB BC", "BA CB", "AC CA", "AB BD DC", "AB DC"])
            rules.append((owner, "AC", [(rng.choice(callees), pair) for pair in form.split()]))
    rng.shuffle(rules)

    facts, known = set(), None
    while known != len(facts):
        known = len(facts)
        for owner, conclusion, premises in rules:
            for values in itertools.product(nodes, repeat=4 if premises else 0):
                value = dict(zip("ABCD", values))
                if all((callee, value[x], value[y]) in facts for callee, (x, y) in premises):
                    facts.add((owner, *(value.get(each, each) for each in conclusion)))

    text = "".join(
        f"relation r{at}({marks}){' remembered' * remembered[at]}\n"
        for at in range(4) for marks in ("in, out", "out, out")
    )
    for number, (owner, (x, y), premises) in enumerate(rules):
        text += "".join(f"r{callee}({a}, {b})\n" for callee, (a, b) in premises)
        text += f"--- R{number}\nr{owner}({x}, {y})\n\n"
    return text, facts, remembered


def test_any_loops_give_the_answers_of_run_in_its_order():
    counts = collections.Counter()
    for seed in range(300):
        rng = random.Random(seed)
        rules, facts, remembered = random_graphs(rng)
        rules += "".join(f"example r{at}(X, Y)\nexample r{at}(a, Y)\n" for at in range(4))
        rules += "example r{}(X, Y), r{}(Y, Z), r{}(Z, X)\n".format(*rng.choices(range(4), k=3))
        functions, found = load(rules), reports(rules, "--steps=10000", "--answers=1000")
        for number, report in enumerate(found, 1):
            report.check(functions[f"example_{number}"]())
            counts[report.stop or "finished"] += len(report.answers) > 3

        for at, (whole, from_a) in enumerate(zip(found[0:8:2], found[1:8:2])):
            whole.check(functions[f"r{at}_oo"]())
            from_a.check(functions[f"r{at}_io"]("a"))
            if not whole.stop:
                assert set(whole.answers) == {f"{x}, {y}" for owner, x, y in facts if owner == at}, rules
            if not whole.stop and remembered[at]:
                assert [", ".join(map(show, each)) for each in functions[f"r{at}_oo"]()] == whole.answers, rules
    assert counts["finished"] > 400, counts


def test_a_relation_that_is_not_remembered_yields_once_for_each_derivation():
    functions = load(SUBTYPING + "\nrelation twice(out)\nsub(cat, T)\n--- A\ntwice(T)\n\nsub(dog, T)\n--- B\ntwice(T)")
    assert list(functions["sub_io"]("cat")) == [("cat",), ("mammal",), ("animal",)]
    assert list(functions["sub_io"](in1="dog")) == [("dog",), ("mammal",), ("animal",)]
    assert [each for (each,) in functions["twice_o"]()] == "cat mammal animal dog mammal animal".split()
    assert list(functions["sub_ii"]("cat", "animal")) == [()] and list(functions["sub_ii"]("cat", "dog")) == []

    # So does one that's part of a loop.
    functions = load(
        "relation p(out) remembered\nrelation q(out)\n"
        "q(X)\n--- Q\np(X)\n\n--- Base\np(a)\n\np(X)\n--- One\nq(X)\n\np(X)\n--- Two\nq(X)"
    )
    assert list(functions["p_o"]()) == [("a",)] and list(functions["q_o"]()) == [("a",), ("a",)]


def test_calls_from_outside_share_nothing():
    functions = load(NATURALS + SUBTYPING)
    with time_limit():
        first, second = functions["nat_o"](), functions["nat_o"]()
        assert [show(next(each)[0]) for each in (first, first, second, first, second)] == [
            "z", "s(z)", "z", "s(s(z))", "s(z)",
        ]
        first.close()
        assert show(next(second)[0]) == "s(s(z))"

    def caller(count):
        return list(itertools.islice(functions["sub_io"]("cat"), count))

    with ThreadPoolExecutor(4) as pool:
        found = list(pool.map(caller, [1, 2, 3, 4] * 50))
    assert found == [[("cat",), ("mammal",), ("animal",)][:count] for count in [1, 2, 3, 4] * 50]


def test_the_depth_limit_is_exact_and_can_be_set():
    assert check(REMEMBERED_COUNT + "example count(9000, R)", steps=100_000) == {"finished": 1}
    assert next(load(REMEMBERED_COUNT)["count_io"](99_999)) == (99_999,)
    for rules, limit in itertools.product([REMEMBERED_COUNT, COUNT + NATURALS], [1, 2, 5000]):
        functions = load(rules)
        functions["max_depth"] = limit
        assert list(functions["count_io"](limit - 1)) == [(limit - 1,)]
        assert collect(functions["count_io"](limit)) == [TOO_DEEP]


def test_a_loop_gets_no_deeper_as_it_goes_on():
    functions = load(NATURALS)
    functions["max_depth"] = 2
    assert sum(1 for _ in itertools.islice(functions["nat_o"](), 50_000)) == 50_000


def test_an_endless_recursion_raises():
    assert collect(load("relation p(in) remembered\np(s(X))\n--- Grow\np(X)")["p_i"]("z")) == [TOO_DEEP]
    assert collect(load(NATURALS + "relation p(in)\np(X)\n--- Loop\np(X)")["p_i"]("z")) == [TOO_DEEP]


def test_deep_and_shared_values_are_remembered():
    # The two calls of `loop` are only alike if values with 2^3000 leaves are seen to be equal.
    rules = """relation double(in, in, out) remembered
relation loop(in, out) remembered

--- Done
double(0, X, X)

N > 0, M = N - 1, double(M, pair(X, X), Y)
--- Again
double(N, X, Y)

loop(pair(A, B), Y)
--- Rebuilt
loop(pair(A, B), Y)

--- Left
loop(pair(A, _), s(A))

--- Right
loop(pair(_, B), s(B))

example double(3000, a, X), loop(X, _), N = 1
"""
    functions = load(rules)
    with time_limit():
        assert [each[1] for each in functions["example_1"]()] == [1]
        one, other = (functions["cons"](*["a"] * 200_000, "[]") for _ in range(2))
        assert sum(1 for _ in functions["loop_io"](("pair", one, other))) == 1


def test_a_long_rule_may_wait_at_any_premise():
    premises = ", ".join(f"p(X{n}, X{n + 1})" for n in range(40))
    rules = f"relation p(in, out) remembered\n{premises}\n--- Long\np(X0, X40)\n\n"
    rules += "N < 50, M = N + 1\n--- Next\np(N, M)\n\nexample p(0, X)"
    assert check(rules, steps=1_000_000) == {"finished": 2}


def test_callers_on_small_stacks_may_stop_at_a_deep_answer():
    functions = load(REMEMBERED_COUNT)

    def caller(should_close):
        answers = functions["count_io"](30_000)
        found = next(answers)
        if should_close:
            answers.close()
        del answers
        gc.collect()
        return found

    threading.stack_size(256 * 1024)
    with ThreadPoolExecutor(2) as pool:
        assert list(pool.map(caller, [False, True])) == [(30_000,)] * 2


run_tests(globals())
