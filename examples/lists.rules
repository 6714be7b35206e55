# One definition of append, run in several directions.
relation append(in, in, out)

----------------- Append-Nil
append([], Ys, Ys)

append(Xs, Ys, Zs)
------------------------------ Append-Cons
append([X | Xs], Ys, [X | Zs])

example append([a], [b, c], Whole)
example append(Front, Back, [a, b])
example append(Half, Half, [a, b, a, b])
counterexample append(_, [c], [a, b])
