# This file is refused. Without a type on its parameter, T-Fun would have to guess A.
relation typeof(in, in, out)

---------------------------------- T-Var
typeof([bind(X, T) | _], var(X), T)

typeof([bind(X, A) | G], Body, B)
----------------------------------- T-Fun
typeof(G, fun(X, Body), arrow(A, B))
