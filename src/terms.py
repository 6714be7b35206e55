def is_a(term, name, size):
    return type(term) is tuple and term[0] == name and len(term) == size + 1


def are_numbers(left, right):
    return type(left) is int and type(right) is int


def are_equal(left, right):
    """Unlike ==, this doesn't recurse, and only compares two parts once however often they appear."""
    if type(left) is not tuple or type(right) is not tuple:
        return left == right
    pairs, seen = [(left, right)], set()
    for left, right in pairs:  # This grows as the loop goes.
        if len(left) != len(right):
            return False
        for one, other in zip(left, right):
            if one is other:
                continue
            if type(one) is not tuple or type(other) is not tuple:
                if one != other:
                    return False
            elif (ids := (id(one), id(other))) not in seen:
                seen.add(ids)
                pairs.append((one, other))
    return True


def cons(*parts):
    *items, term = parts
    for item in reversed(items):
        term = ("|", item, term)
    return term


def uncons(term, count):
    """Returns a list's first items and then the rest of it, or None if it's too short."""
    items = []
    for _ in range(count):
        if not is_a(term, "|", 2):
            return None
        _, item, term = term
        items.append(item)
    return [*items, term]
