# A typed lambda calculus with numbers: its type system, and an evaluator that uses environments.
relation lookup(in, in, out)
relation typeof(in, in, out)
relation eval(in, in, out)

------------------------------- Here
lookup([bind(X, V) | _], X, V)

lookup(Env, X, V), X != Y
--------------------------------- There
lookup([bind(Y, _) | Env], X, V)

# Types

--------------------- T-Num
typeof(_, num(_), int)

lookup(G, X, T)
------------------- T-Var
typeof(G, var(X), T)

typeof([bind(X, A) | G], Body, B)
-------------------------------------- T-Fun
typeof(G, fun(X, A, Body), arrow(A, B))

typeof(G, F, arrow(A, B)), typeof(G, Arg, A)
-------------------------------------------- T-App
typeof(G, app(F, Arg), B)

typeof(G, L, int), typeof(G, R, int)
------------------------------------ T-Plus
typeof(G, plus(L, R), int)

typeof(G, Test, int), typeof(G, Then, T), typeof(G, Else, T)
------------------------------------------------------------ T-If
typeof(G, if_zero(Test, Then, Else), T)

# Evaluation. Premises may be written in whichever order reads best.

----------------- E-Num
eval(_, num(N), N)

lookup(Env, X, V)
------------------- E-Var
eval(Env, var(X), V)

------------------------------------------------ E-Fun
eval(Env, fun(X, _, Body), closure(X, Body, Env))

eval([bind(X, V) | Env'], Body, Result)
eval(Env, F, closure(X, Body, Env')), eval(Env, Arg, V)
------------------------------------------------------- E-App
eval(Env, app(F, Arg), Result)

Sum = M + N, eval(Env, L, M), eval(Env, R, N)
--------------------------------------------- E-Plus
eval(Env, plus(L, R), Sum)

eval(Env, Test, 0), eval(Env, Then, V)
-------------------------------------- E-If-Zero
eval(Env, if_zero(Test, Then, _), V)

eval(Env, Test, N), N != 0, eval(Env, Else, V)
---------------------------------------------- E-If-Other
eval(Env, if_zero(Test, _, Else), V)

# An expression has just one type, and just one value.
unique example typeof([], fun(x, int, plus(var(x), num(1))), T)
unique example eval([], app(fun(x, int, plus(var(x), var(x))), num(21)), V)
example eval([bind(x, 1), bind(y, 0)], if_zero(var(y), var(x), num(5)), V)

# A number isn't a function, and both branches need the same type.
counterexample typeof([], app(num(1), num(2)), _)
counterexample typeof([], if_zero(num(0), num(1), fun(x, int, var(x))), _)
