# Generated by rulefn. Each function takes a relation's inputs, and yields a tuple of its outputs
# for each answer. The term z is "z", f(a, 1) is ("f", "a", 1), and [a | T] is cons("a", T).
#
# Calls can go far deeper than Python's stack, so a premise doesn't loop over its function itself.
# Read the lines on the left as the one on the right:
#
#     premise = call(add_iio, M, N)
#     while (yield premise):               for (P,) in add_iio(M, N):
#         (P,) = premise.outputs
import functools

# How deeply calls may nest. Going deeper raises RecursionError. A caller may set this.
max_depth = 100_000


class call:
    """Yielding this asks for the function's next answer, and gives back whether there was one."""

    __slots__ = ("function", "inputs", "outputs")

    def __init__(self, function, *inputs):
        self.function = function
        self.inputs = inputs


def searched(body):
    """Makes a function that yields just the answers, from a body that also yields calls."""

    @functools.wraps(body)
    def function(*inputs, **named_inputs):
        return search(body(*inputs, **named_inputs))

    function.body = body
    return function


def search(running):
    # Only this holds the bodies. If each held those that it called, Python would free them by
    # recursion, and crash when a caller stopped at a deep answer.
    unfinished = {}  # The body of each call that may have more answers.
    waiting = []  # Each body that's waiting for an answer, with the call that it made.
    reply = None
    while True:
        try:
            yielded = running.send(reply)
        except StopIteration:
            if not waiting:
                return
            running, premise = waiting.pop()
            del unfinished[premise]
            reply = False
            continue

        if type(yielded) is call:
            waiting.append((running, yielded))
            if len(waiting) >= max_depth:
                raise RecursionError(f"calls nest deeper than max_depth, which is {max_depth}")
            if yielded not in unfinished:
                unfinished[yielded] = yielded.function.body(*yielded.inputs)
            running, reply = unfinished[yielded], None
        elif waiting:
            running, premise = waiting.pop()
            premise.outputs, reply = yielded, True
        else:
            yield yielded
            if not yielded:
                return  # An answer with no values is the only one that there can be.
            reply = None


def is_a(term, name, size):
    return type(term) is tuple and term[0] == name and len(term) == size + 1


def are_numbers(left, right):
    return type(left) is int and type(right) is int


def are_equal(left, right):
    """Unlike ==, this doesn't recurse, and only compares two parts once however often they appear."""
    if type(left) is not tuple or type(right) is not tuple:
        return left == right
    pairs, seen = [(left, right)], set()
    for left, right in pairs:  # This grows as the loop goes.
        if len(left) != len(right):
            return False
        for one, other in zip(left, right):
            if one is other:
                continue
            if type(one) is not tuple or type(other) is not tuple:
                if one != other:
                    return False
            elif (ids := (id(one), id(other))) not in seen:
                seen.add(ids)
                pairs.append((one, other))
    return True


def cons(*parts):
    *items, term = parts
    for item in reversed(items):
        term = ("|", item, term)
    return term


def uncons(term, count):
    """Returns a list's first items and then the rest of it, or None if it's too short."""
    items = []
    for _ in range(count):
        if not is_a(term, "|", 2):
            return None
        _, item, term = term
        items.append(item)
    return [*items, term]
