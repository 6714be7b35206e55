# Calls can go far deeper than Python's stack, so a premise doesn't loop over its function itself.
# Read the lines on the left as the one on the right:
#
#     premise = call(add_iio, M, N)
#     while (yield premise):               for (P,) in add_iio(M, N):
#         (P,) = premise.outputs
import functools


class call:
    """Yielding this asks for the function's next answer, and gives back whether there was one."""

    __slots__ = ("function", "inputs", "outputs")

    def __init__(self, function, *inputs):
        self.function = function
        self.inputs = inputs


def searched(body):
    """Makes a function that yields just the answers, from a body that also yields calls."""

    @functools.wraps(body)
    def function(*inputs, **named_inputs):
        check_terms(*inputs, *named_inputs.values())
        return search(body(*inputs, **named_inputs))

    function.body = body
    return function


def search(running):
    # Only this holds the bodies. If each held those that it called, Python would free them by
    # recursion, and crash when a caller stopped at a deep answer.
    unfinished = {}  # The body of each call that may have more answers.
    waiting = []  # Each body that's waiting for an answer, with the call that it made.
    reply = None
    while True:
        try:
            yielded = running.send(reply)
        except StopIteration:
            if not waiting:
                return
            running, premise = waiting.pop()
            del unfinished[premise]
            reply = False
            continue

        if type(yielded) is call:
            waiting.append((running, yielded))
            if len(waiting) >= max_depth:
                raise too_deep()
            if yielded not in unfinished:
                unfinished[yielded] = yielded.function.body(*yielded.inputs)
            running, reply = unfinished[yielded], None
        elif waiting:
            running, premise = waiting.pop()
            premise.outputs, reply = yielded, True
        else:
            yield yielded
            if not yielded:
                return  # An answer with no values is the only one that there can be.
            reply = None
