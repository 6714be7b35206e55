"""What the scripts share for comparing the printed Python with `run`."""
import collections
import contextlib
import itertools
import os
import re
import signal
import subprocess

TOO_DEEP = "too deep"


def rulefn(rules, *arguments):
    command = [os.environ["PROGRAM"], *arguments, "-"]
    return subprocess.run(command, input=rules, capture_output=True, text=True)


def load(rules):
    """Returns the names that the printed code defines."""
    code = rulefn(rules, "code")
    assert code.returncode == 0, rules + code.stderr
    functions = {}
    exec(code.stdout, functions)
    return functions


def show(term):
    if type(term) is not tuple:
        return str(term)
    if term[0] != "|":
        return f"{term[0]}({', '.join(map(show, term[1:]))})"
    items = []
    while type(term) is tuple and term[0] == "|":
        _, item, term = term
        items.append(show(item))
    return f"[{', '.join(items)}{'' if term == '[]' else ' | ' + show(term)}]"


def distinct_answers(generator):
    seen = set()
    for outputs in generator:
        answer = ", ".join(map(show, outputs)) or "it holds"
        if answer not in seen:
            seen.add(answer)
            yield answer


def collect(answers):
    """Returns a list of the answers, which ends with TOO_DEEP if a RecursionError ended them."""
    found = []
    try:
        for answer in answers:
            found.append(answer)
    except RecursionError:
        found.append(TOO_DEEP)
    return found


class Report:
    """What `run` printed about one example. `stop` names the limit that it met, if it met one."""

    def __init__(self, rules, text):
        self.context = (rules[:5000], text[-5000:])
        self.answers = [re.sub(r"[\w']+ = ", "", line) for line in re.findall(r"answer \d+: (.*)", text)]
        self.steps = int(re.search(r"in ([\d,]+) step", text)[1].replace(",", ""))
        self.stop = (stop := re.search(r"then stopped at (?:the|a) (\w+)", text)) and stop[1]

    def check(self, generator, may_be_too_deep=False):
        """Compares the Python's answers with these. Returns whether it said that it was too deep."""
        # Python has no step limit, so where `run` was stopped, it's only asked for as many answers.
        wanted = len(self.answers) if self.stop else len(self.answers) + 1
        with time_limit(*self.context):
            found = collect(itertools.islice(distinct_answers(generator), wanted))
        if TOO_DEEP in found:
            assert may_be_too_deep and found[:-1] == self.answers[:len(found) - 1], (*self.context, found)
            return True
        assert found == self.answers, (*self.context, found)
        return False


def reports(rules, *options):
    ran = rulefn(rules, "run", "--brief", "--width=1000000", *options)
    assert ran.returncode in (0, 1, 3), rules + ran.stderr
    return [Report(rules, text) for text in ran.stdout.split("\n\n")[:-1]]


def check(rules, steps=2000, answers=2000):
    """Compares every example. Returns how many answers there were, by how their search ended."""
    functions = load(rules)
    counts = collections.Counter()
    for number, report in enumerate(reports(rules, f"--steps={steps}", f"--answers={answers}"), 1):
        report.check(functions[f"example_{number}"]())
        counts[report.stop or "finished"] += len(report.answers)
    return +counts


@contextlib.contextmanager
def time_limit(*context):
    """Fails the test, and doesn't hang, if the Python goes on searching where `run` didn't."""
    def give_up(*_):
        raise TimeoutError(*context)

    signal.signal(signal.SIGALRM, give_up)
    signal.alarm(30)
    try:
        yield
    finally:
        signal.alarm(0)
