# Generated by rulefn. Each function takes a relation's inputs, and yields a tuple of its outputs
# for each answer. The term z is "z", f(a, 1) is ("f", "a", 1), [a | T] is cons("a", T), and the
# empty list [] is "[]". An input that isn't a term, such as a Python list, raises TypeError.
import re

# How deeply calls may nest. Going deeper raises RecursionError. A caller may set this.
max_depth = 100_000

name_pattern = re.compile("[a-z][A-Za-z0-9_]*'*")


def too_deep():
    return RecursionError(f"calls nest deeper than max_depth, which is {max_depth}")


def is_name(value):
    return type(value) is str and name_pattern.fullmatch(value) is not None


def check_terms(*values):
    """Raises TypeError unless each is a term. This doesn't recurse, or look at a part twice."""
    pending, seen = list(values), set()
    while pending:
        value = pending.pop()
        if type(value) is int or id(value) in seen:
            continue
        seen.add(id(value))
        if type(value) is str:
            if value != "[]" and not is_name(value):
                raise TypeError(f"the string {value[:80]!r} isn't a term, since it isn't a name")
        elif type(value) is not tuple:
            raise TypeError(f"a value of type {type(value).__name__} isn't a term")
        elif len(value) > 1 and type(value[0]) is str and (is_a(value, "|", 2) or is_name(value[0])):
            pending += value[1:]
        else:
            raise TypeError("a tuple isn't a term unless it has a name and then parts, or is from cons")


def is_a(term, name, size):
    return type(term) is tuple and term[0] == name and len(term) == size + 1


def are_numbers(left, right):
    return type(left) is int and type(right) is int


def are_equal(left, right):
    """Unlike ==, this doesn't recurse, and only compares two parts once however often they appear."""
    if type(left) is not tuple or type(right) is not tuple:
        return left == right
    pairs, seen = [(left, right)], set()
    for left, right in pairs:  # This grows as the loop goes.
        if len(left) != len(right):
            return False
        for one, other in zip(left, right):
            if one is other:
                continue
            if type(one) is not tuple or type(other) is not tuple:
                if one != other:
                    return False
            elif (ids := (id(one), id(other))) not in seen:
                seen.add(ids)
                pairs.append((one, other))
    return True


def cons(*parts):
    *items, term = parts
    for item in reversed(items):
        term = ("|", item, term)
    return term


def uncons(term, count):
    """Returns a list's first items and then the rest of it, or None if it's too short."""
    items = []
    for _ in range(count):
        if not is_a(term, "|", 2):
            return None
        _, item, term = term
        items.append(item)
    return [*items, term]
