# rulefn

Turns a draft standard's inference rules into ordinary functions.
