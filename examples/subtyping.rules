# Declarative subtyping, as a standard states it.
relation extends(in, out)
relation sub(in, out) remembered

--- Cat
extends(cat, mammal)

--- Dog
extends(dog, mammal)

--- Mammal
extends(mammal, animal)

--- S-Refl
sub(T, T)

extends(A, B)
--- S-Class
sub(A, B)

sub(A, B), sub(B, C)
--- S-Trans
sub(A, C)

example sub(cat, animal)
example sub(cat, T)
counterexample sub(cat, dog)
counterexample sub(animal, cat)
