# A while language, in small steps.
relation step(in, out)
relation steps(in, out)
relation get(in, in, out)
relation set(in, in, in, out)
relation value(in, in, out)

--- Get-Here
get([bind(X, V) | _], X, V)

X != Y, get(S, X, V)
--- Get-There
get([bind(Y, _) | S], X, V)

--- Set-Here
set([bind(X, _) | S], X, V, [bind(X, V) | S])

X != Y, set(S, X, V, S')
--- Set-There
set([bind(Y, W) | S], X, V, [bind(Y, W) | S'])

--- V-Num
value(_, num(N), N)

get(S, X, V)
--- V-Var
value(S, var(X), V)

value(S, A, M), value(S, B, N), V = M + N
--- V-Plus
value(S, plus(A, B), V)

value(S, E, V), set(S, X, V, S')
--- S-Assign
step(at([assign(X, E) | K], S), at(K, S'))

value(S, E, 0)
--- S-While-Done
step(at([while(E, _, _) | K], S), at(K, S))

value(S, E, N), N != 0
--- S-While
step(at([while(E, A, B) | K], S), at([A, B, while(E, A, B) | K], S))

--- Done
steps(at([], S), S)

step(A, B), steps(B, S)
--- More
steps(A, S)

example steps(at([while(var(n), assign(sum, plus(var(sum), var(n))), assign(n, plus(var(n), num(-1))))], [bind(n, 200), bind(sum, 0)]), S)
