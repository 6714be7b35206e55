#!/usr/bin/env python3
"""Checks that the printed Python raises for an input that isn't a term, and takes any that is."""
import collections
import itertools
import random

from common import example_file, run_tests
from printed import load, rulefn, show, time_limit

LISTS = example_file("lists.rules")

# A file that remembers gets a different runtime.
ENDINGS = ["", "\nrelation unused(in) remembered\n"]

# Its first rule answers without looking at its inputs, and its second never answers.
ANY = "relation any(in, in)\n--- Yes\nany(_, _)\n\n1 > 2\n--- No\nany(X, Y)\n"

Pair = collections.namedtuple("Pair", "name part")
ATOMS = ["z", "aB_1", "e''", "example", "[]", 0, -1, 2**63 - 1]
STRAYS = [
    ["a"], [], None, True, False, 1.0, b"a", {"a"}, {}, object(), Pair("f", "a"),
    "", "X", "_", "1", "|", "'", "a'b", "a b", "a\n", "a-b", "é", "aé", "f(a)", "[a]", "?" * 1000,
    (), ("f",), (1, 2), (["f"], "a"), (("f", "a"), "a"), ("F", "a"), ("[]", "a"), ("|", "a"), ("|", "a", "b", "[]"),
]


def is_refused(function, *inputs, **named_inputs):
    try:
        next(function(*inputs, **named_inputs), None)
    except TypeError as error:
        assert "isn't a term" in str(error) and len(str(error)) < 300, error
        return True
    return False


def test_pythons_own_lists_are_refused():
    for ending in ENDINGS:
        functions = load(LISTS + ending)
        append, cons = functions["append_iio"], functions["cons"]
        assert is_refused(append, ["a"], ["b"])
        assert list(append(cons("a", "[]"), cons("b", "[]"))) == [(cons("a", "b", "[]"),)]


def random_value(rng, inner):
    """Returns a value that has `inner` somewhere in it, and is a term if that is."""
    for _ in range(rng.randrange(5)):
        name = rng.choice(["f", "g'", "|"])
        parts = [random_value(rng, "a") if rng.random() < 0.1 else rng.choice(ATOMS) for _ in range(3)]
        parts = parts[:2 if name == "|" else rng.randint(1, 3)]
        parts[rng.randrange(len(parts))] = inner
        inner = (name, *parts)
    return inner


def test_any_function_refuses_just_what_is_not_a_term_wherever_it_is():
    rng, terms = random.Random(0), []
    for rules in [ANY + ending for ending in ENDINGS] + [ANY + "\nrelation any(in, in) remembered"]:
        functions = load(rules)
        for inner, _ in itertools.product(ATOMS + STRAYS, range(20)):
            is_stray = any(inner is each for each in STRAYS)
            inputs = [random_value(rng, inner), random_value(rng, "z")]
            rng.shuffle(inputs)
            assert is_refused(functions["any_ii"], *inputs) == is_stray, inputs
            assert is_refused(functions["any_ii"], inputs[0], in2=inputs[1]) == is_stray, inputs
            assert is_refused(functions["any_ii_No"], X=inputs[0], Y=inputs[1]) == is_stray, inputs
            if not is_stray:
                terms += inputs

    # What it takes can be written in a file, and comes back from there as it was.
    assert list(load(f"example X = all({', '.join(map(show, terms))})")["example_1"]()) == [(("all", *terms),)]


def test_deep_and_shared_values_are_looked_through():
    for ending, (core, is_stray) in itertools.product(ENDINGS, [("a", False), (["a"], True)]):
        functions = load(ANY + ending)
        deep, shared = core, core
        for _ in range(300_000):
            deep, shared = ("s", deep), ("pair", shared, shared)
        with time_limit():
            for value in [deep, shared, functions["cons"](*["a"] * 300_000, core)]:
                assert is_refused(functions["any_ii"], "z", value) == is_stray

            # Saying what's wrong doesn't show all that's inside it.
            for value in [[shared], (1, shared), (shared, 1), Pair("f", shared)]:
                assert is_refused(functions["any_ii"], value, "z")


def test_a_number_has_no_limit():
    functions = load("relation double(in, out)\nB = A + A\n--- Double\ndouble(A, B)")
    assert list(functions["double_io"](2**70)) == [(2**71,)]


def test_the_opening_comment_says_how_the_empty_list_is_written():
    for ending in ENDINGS:
        assert '[] is "[]"' in rulefn(LISTS + ending, "code").stdout.split("\nimport ")[0]


run_tests(globals())
