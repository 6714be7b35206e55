"""What the scripts share for comparing the printed Python with `run`."""
import collections
import contextlib
import itertools
import os
import re
import signal
import subprocess


def rulefn(rules, *arguments):
    command = [os.environ["PROGRAM"], *arguments, "-"]
    return subprocess.run(command, input=rules, capture_output=True, text=True)


def load(rules):
    """Returns the names that the printed code defines."""
    code = rulefn(rules, "code")
    assert code.returncode == 0, rules + code.stderr
    functions = {}
    exec(code.stdout, functions)
    return functions


def show(term):
    if type(term) is not tuple:
        return str(term)
    if term[0] != "|":
        return f"{term[0]}({', '.join(map(show, term[1:]))})"
    items = []
    while type(term) is tuple and term[0] == "|":
        _, item, term = term
        items.append(show(item))
    return f"[{', '.join(items)}{'' if term == '[]' else ' | ' + show(term)}]"


def distinct_answers(generator):
    seen = set()
    for outputs in generator:
        answer = ", ".join(map(show, outputs)) or "it holds"
        if answer not in seen:
            seen.add(answer)
            yield answer
        if not outputs:
            return


def check(rules, steps=2000, answers=2000):
    """Compares every example. Returns how many answers there were, by how their search ended."""
    functions = load(rules)
    ran = rulefn(rules, "run", "--brief", f"--steps={steps}", f"--answers={answers}", "--width=1000000")
    assert ran.returncode in (0, 1, 3), rules + ran.stderr
    counts = collections.Counter()
    for number, report in enumerate(ran.stdout.split("\n\n")[:-1], 1):
        expected = [re.sub(r"[\w']+ = ", "", line) for line in re.findall(r"answer \d+: (.*)", report)]
        stop = re.search(r"then stopped at (?:the|a) (\w+)", report)

        # Python has no limits, so where `run` was stopped, it's only asked for as many answers.
        with time_limit(rules, report):
            found = distinct_answers(functions[f"example_{number}"]())
            found = list(itertools.islice(found, len(expected) if stop else len(expected) + 1))
        assert found == expected, (rules, report, found)
        counts[stop[1] if stop else "finished"] += len(expected)
    return +counts


@contextlib.contextmanager
def time_limit(*context):
    """Fails the test, and doesn't hang, if the Python goes on searching where `run` didn't."""
    def give_up(*_):
        raise TimeoutError(*context)

    signal.signal(signal.SIGALRM, give_up)
    signal.alarm(30)
    yield
    signal.alarm(0)
