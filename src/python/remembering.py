# A premise of a remembered relation may get more answers after its rule has moved on, so what
# follows each premise is a function of its outputs. Read the lines on the left as those on the right:
#
#     @call(add_iio, M, N)
#     def premise(P):                      for (P,) in add_iio(M, N):
#         ...                                  ...
#     yield premise
import collections
import functools
import inspect


class call:
    """Yielding this runs the body that it decorates on each of the function's answers."""

    __slots__ = ("function", "inputs", "then")

    def __init__(self, function, *inputs):
        self.function = function
        self.inputs = inputs

    def __call__(self, then):
        self.then = then
        return self


def searched(body, is_remembered=False):
    """Makes a function that yields just the answers, from a body that also yields calls."""

    @functools.wraps(body)
    def function(*inputs, **named_inputs):
        if named_inputs or len(inputs) != body.__code__.co_argcount:
            inputs = inspect.signature(body).bind(*inputs, **named_inputs).args
        check_terms(*inputs)
        return search(call(function, *inputs)(lambda *outputs: iter([outputs])))

    function.body, function.is_remembered = body, is_remembered
    return function


def remembered(body):
    return searched(body, is_remembered=True)


class Table:
    """The answers that alike calls share, and the work that could find more."""

    __slots__ = ("choices", "answers", "keys", "woken", "sleepers", "asked_by", "depth")

    def __init__(self, body, depth):
        # A choice is a Reader, or a body with its caller and its depth within this table. A caller
        # is the same, but with a function that makes the body from an answer.
        self.choices = [(body, None, depth)]
        self.answers, self.keys = [], set()
        self.woken = collections.deque()  # Readers, to take up once there's no choice left.
        self.sleepers = []  # The readers that wait for this table's next answer.
        self.asked_by = None  # While it's running, the table that's waiting for it,
        self.depth = 0  # and the depth of the rule that asked.

    def is_settled(self):
        return () in self.keys  # An answer with no values is the only one that there can be.

    def wake_sleepers(self):
        # A table only runs when it's asked, so the readers that would ask an owner are woken too.
        pending = [self]
        while pending:
            source = pending.pop()
            sleepers, source.sleepers = source.sleepers, []
            for reader in sleepers:
                if not reader.owner.is_settled():
                    reader.owner.woken.append(reader)
                    if reader.owner.asked_by is None:
                        pending.append(reader.owner)


class Reader:
    """A call that takes its answers from `source`, in order to find answers for `owner`."""

    __slots__ = ("source", "owner", "caller", "seen")

    def __init__(self, source, owner, caller):
        self.source, self.owner, self.caller, self.seen = source, owner, caller, 0


class Keys:
    """Gives equal terms the same key. Unlike hash, this doesn't recurse, or look at a part twice."""

    def __init__(self):
        self.known = {}  # By id, each tuple's token. The tuple is kept, so that its id isn't reused.
        self.tokens = {}  # By the tokens of its parts.

    def of(self, terms):
        pending = self.unknown(terms)
        while pending:
            term = pending.pop()
            if id(term) in self.known:
                continue
            if parts := self.unknown(term):
                pending += [term, *parts]
            else:
                self.known[id(term)] = (self.tokens.setdefault(self.flat(term), object()), term)
        return self.flat(terms)

    def unknown(self, terms):
        return [each for each in terms if type(each) is tuple and id(each) not in self.known]

    def flat(self, terms):
        return tuple([self.known[id(each)][0] if type(each) is tuple else each for each in terms])


def search(first_call):
    # This makes the same moves as `rulefn run`, so that answers come in the same order.
    tables, keys = {}, Keys()
    table = outermost = Table(iter([first_call]), depth=0)
    while True:
        if not table.choices:
            if table.woken:
                table.choices.append(table.woken.popleft())
            elif table is outermost:
                return
            else:
                table.asked_by, table = None, table.asked_by

        choice = table.choices[-1]
        if type(choice) is Reader:
            source, (then, caller, depth) = choice.source, choice.caller
            if choice.seen < len(source.answers):
                table.choices.append((then(*source.answers[choice.seen]), caller, depth))
                choice.seen += 1
            elif source.asked_by is None and (source.choices or source.woken):
                source.asked_by, source.depth, table = table, table.depth + depth, source
            else:
                if not source.is_settled():
                    source.sleepers.append(choice)
                table.choices.pop()
            continue

        body, caller, depth = choice
        yielded = next(body, None)
        if yielded is None:
            table.choices.pop()
        elif type(yielded) is call:
            if table.depth + depth >= max_depth:
                raise too_deep()
            function, inputs, caller = yielded.function, yielded.inputs, (yielded.then, caller, depth)
            if function.is_remembered:
                key = (function, keys.of(inputs))
                if key not in tables:
                    tables[key] = Table(function.body(*inputs), depth=1)
                table.choices.append(Reader(tables[key], table, caller))
            else:
                table.choices.append((function.body(*inputs), caller, depth + 1))
        elif caller:
            then, caller, depth = caller
            table.choices.append((then(*yielded), caller, depth))
        elif table is outermost:
            yield yielded
            if not yielded:
                return
        elif (key := keys.of(yielded)) not in table.keys:
            table.keys.add(key)
            table.answers.append(yielded)
            if table.is_settled():
                table.choices.clear()
                table.woken.clear()
            source, table = table, table.asked_by
            source.asked_by = None
            source.wake_sleepers()
