"""Rules that several scripts use, and the way that each script runs its tests."""
import pathlib

COUNT = """relation count(in, out)

--- Zero
count(0, 0)

N > 0, M = N - 1, count(M, K), R = K + 1
--- Next
count(N, R)

"""


def example_file(name):
    """Returns the text of a file in examples/."""
    return (pathlib.Path(__file__).parent.parent / "examples" / name).read_text()


def run_tests(script_globals):
    """Calls each function whose name begins with test_, in the order written."""
    for name, test in list(script_globals.items()):
        if name.startswith("test_"):
            test()
