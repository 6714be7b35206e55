#!/usr/bin/env python3
"""Checks that the printed Python raises for an input that isn't a term, and takes any that is."""
import pathlib

from printed import load, rulefn

LISTS = (pathlib.Path(__file__).parent.parent / "examples" / "lists.rules").read_text()

# A file that remembers gets a different prelude.
ENDINGS = ["", "\nrelation unused(in) remembered\n"]


def is_refused(function, *inputs, **named_inputs):
    try:
        next(function(*inputs, **named_inputs), None)
    except TypeError as error:
        assert "isn't a term" in str(error) and len(str(error)) < 300, error
        return True
    return False


def test_pythons_own_lists_are_refused():
    for ending in ENDINGS:
        functions = load(LISTS + ending)
        append, cons = functions["append_iio"], functions["cons"]
        assert is_refused(append, ["a"], ["b"])
        assert list(append(cons("a", "[]"), cons("b", "[]"))) == [(cons("a", "b", "[]"),)]


def test_the_opening_comment_says_how_the_empty_list_is_written():
    for ending in ENDINGS:
        assert '[] is "[]"' in rulefn(LISTS + ending, "code").stdout.split("\nimport ")[0]


for name, test in list(globals().items()):
    if name.startswith("test_"):
        test()
