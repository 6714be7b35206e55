# Generated by rulefn. Each function takes a relation's inputs, and yields a tuple of its outputs
# for each answer. The term z is "z", f(a, 1) is ("f", "a", 1), and [a | T] is cons("a", T).


def is_a(term, name, size):
    return type(term) is tuple and term[0] == name and len(term) == size + 1


def are_numbers(left, right):
    return type(left) is int and type(right) is int


def cons(*parts):
    *items, term = parts
    for item in reversed(items):
        term = ("|", item, term)
    return term


def uncons(term, count):
    """Returns a list's first items and then the rest of it, or None if it's too short."""
    items = []
    for _ in range(count):
        if not is_a(term, "|", 2):
            return None
        _, item, term = term
        items.append(item)
    return [*items, term]
