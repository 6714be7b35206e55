#!/usr/bin/env python3
"""Runs the printed Python, and checks that it gives the answers that `run` does, in their order."""
import collections
import random
import re

from common import example_file, run_tests
from printed import check, load, reports, rulefn


def random_paragraphs(rng):
    """Returns declarations, rules and examples. A term that's read only has variables that are known,
    except in some calls, which then need a direction that wasn't marked."""
    def term(variables, depth=0):
        if depth == 2 or rng.random() < 0.75:
            return rng.choice(variables * 3 + ["0", "1", "-1", "a", "[]"])
        form = rng.choice(["f({})", "f({}, {})", "[{}]", "[{} | {}]", "[{}, {} | {}]"])
        return form.format(*(term(variables, depth + 1) for _ in range(3)))

    def numeric(variables):
        """A name or a list can only reach arithmetic or an order by way of a variable."""
        return rng.choice(variables * 3 + ["0", "1", "-1"])

    def pattern(known, kind=term):
        text = kind(["A", "B", "C", "D", "_"])
        known += re.findall("[A-D]", text)
        return text

    def call(callee, known):
        before = list(known)
        is_read = [is_input and rng.random() < 0.8 for is_input in rng.choice(marks[callee])]
        return f"p{callee}({', '.join(term(before) if each else pattern(known) for each in is_read)})"

    def premise(owner, known):
        choice = rng.random()
        if choice < 0.1:
            return call(rng.randrange(owner, len(marks)), known)  # This may be recursion.
        if choice < 0.55 and owner > 0:
            return call(rng.randrange(owner), known)
        if rng.random() < 0.35:
            symbol = rng.choice(["=", "!=", "<", "<=", ">", ">="])
            kind = term if symbol in ("=", "!=") else numeric
            return f"{kind(known)} {symbol} {kind(known)}"
        form = rng.choice([
            "{2} = {0}", "{0} = {2}", "{2} = {0} * {1}", "{2} = {0} + {1}", "{0} = {2} + {1}",
            "{0} = {1} + {2}", "{2} = {0} - {1}", "{0} = {2} - {1}", "{0} = {1} - {2}",
        ])
        kind = numeric if "{1}" in form else term
        return form.format(kind(known), kind(known), pattern(known, kind))

    def rule(number):
        owner, known = number % len(marks), []
        inputs = [is_input and pattern(known) for is_input in marks[owner][0]]
        premises = [premise(owner, known) for _ in range(rng.randrange(3))]
        rng.shuffle(premises)
        conclusion = f"p{owner}({', '.join(each or term(known) for each in inputs)})"
        return "\n".join([*premises, f"--- R{number}", conclusion])

    def example():
        known = []
        goals = [call(rng.randrange(len(marks)), known) for _ in range(rng.choice([1, 1, 2]))]
        return "example " + ", ".join(goals)

    marks = [
        [[rng.random() < 0.5 for _ in range(arity)] for _ in range(rng.choice([1, 1, 2]))]
        for arity in rng.choices([1, 2, 2, 3], k=3)
    ]
    declarations = [
        f"relation p{owner}({', '.join('in' if is_input else 'out' for is_input in mark)})"
        for owner in range(len(marks)) for mark in marks[owner]
    ]
    return declarations + [rule(number) for number in range(18)] + [example() for _ in range(12)]


def without_refused(paragraphs):
    """Leaves out the rules and examples that are refused. Returns the rest of the file, and its code."""
    while True:
        rules = "\n\n".join(paragraphs)
        code = rulefn(rules, "code")
        if code.returncode == 0:
            return rules, code.stdout
        lines = re.findall(r"^-:(\d+):\d+: .* has no workable order", code.stderr, re.M)
        assert code.returncode == 2 and lines, rules + code.stderr
        refused = {rules.split("\n")[:int(line)].count("") for line in lines}
        paragraphs = [each for at, each in enumerate(paragraphs) if at not in refused]


def count_too_deep(rules, max_depth):
    """Checks that under a low limit, each example either gives its answers or says that it can't."""
    functions = load(rules)
    functions["max_depth"] = max_depth
    return sum(
        report.check(functions[f"example_{number}"](), may_be_too_deep=True)
        for number, report in enumerate(reports(rules, "--steps=300", "--answers=6"), 1)
    )


def test_the_example_files():
    assert check(example_file("lists.rules")) == {"finished": 5}
    assert check(example_file("lambda.rules")) == {"finished": 3}


def test_a_rule_may_have_more_calls_than_python_can_nest_loops():
    chain = ", ".join(f"next(X{n}, X{n + 1})" for n in reversed(range(120)))
    rules = f"relation next(in, out)\nB = A + 1\n--- N\nnext(A, B)\n\nexample {chain}, X0 = 0"
    assert check(rules) == {"finished": 1}


def test_a_term_may_be_deeper_than_python_can_nest_brackets():
    assert check("example X = " + "s(" * 250 + "z" + ")" * 250) == {"finished": 1}
    deep_a, deep_b = ("s(" * 120 + leaf + ")" * 120 for leaf in "ab")
    assert check(f"example X = pair({deep_a}, {deep_b}), {deep_a} != {deep_b}") == {"finished": 1}


def test_names_that_python_would_refuse_or_confuse_still_work():
    assert check("example None = 1, True = None + 1, E' = 3, E_ = 4, __debug__ = if(class)") == {"finished": 1}
    assert check("relation p(in)\n--- a-b\np(1)\n\n--- a+b\np(2)\n\nexample p(1), p(2)") == {"finished": 1}


def test_a_relation_with_no_rules_has_no_answers():
    assert check("relation p(out)\ncounterexample p(_)") == {}


def test_an_answer_comes_once_for_each_derivation_unless_it_has_no_values():
    twice = load("relation p(in)\n--- A\np(_)\n\n--- B\np(_)\n\nexample X = 1, p(X)")
    assert list(twice["example_1"]()) == [(1,), (1,)] and list(twice["p_i"](1)) == [()]


def test_the_answers_before_each_kind_of_stop_agree():
    naturals = "relation nat(out)\n--- Zero\nnat(0)\n\nnat(M), N = M + 1\n--- Next\nnat(N)\n\n"
    assert check(naturals + "example nat(N)", answers=7) == {"answer": 7}
    assert check(naturals + "example nat(N), N < 3") == {"step": 3}
    assert check(naturals + "example nat(N), X = N * 4611686018427387904") == {"number": 2}


def test_generated_files_give_the_answers_of_run():
    counts = collections.Counter()
    for seed in range(1000):
        rules, code = without_refused(random_paragraphs(random.Random(seed)))
        counts += check(rules, steps=300, answers=6)
        counts["too deep"] += count_too_deep(rules, max_depth=2 + seed % 3)
        if seed < 300:
            remembering = re.sub(rf"(?m)^relation p[{seed % 3}{seed % 2}].*", r"\g<0> remembered", rules)
            counts["remembering"] += sum(check(remembering, steps=300, answers=6).values())
            counts["too deep remembering"] += count_too_deep(remembering, max_depth=2 + seed % 3)
        counts["unmarked direction"] += len(re.findall(r"^# p\d\(", code, re.M)) > rules.count("relation")
        counts["recursion"] += bool(re.search(r"^def (p\d_[io]+)_R.*\n( .*\n)* +\w+ = call\(\1\b", code, re.M))

    # The files have to go on reaching each of these.
    assert counts["finished"] > 2000 and counts["step"] > 200 and counts["answer"] > 200, counts
    assert counts["unmarked direction"] > 300 and counts["recursion"] > 100, counts
    assert counts["too deep"] > 200, counts
    assert counts["remembering"] > 600 and counts["too deep remembering"] > 60, counts


run_tests(globals())
