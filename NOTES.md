# Notes

## Open questions
- **May one declaration pair with several overloads?** The spec says that a pairing has to work for
  every argument count. Here each count is resolved by itself, so `play(name, speed?)` may pair with
  both `Play(name)` and `Play(name, speed)`. If any count fails, the declaration binds nothing.
- **What makes an overload the wrong one?** The spec doesn't say. Here the cheapest overload is wrong
  if it loses information, or returns what the script can't take, while another overload wouldn't.
  It's also wrong if it takes a shorter call away from the function that the full call goes to.
- **Does a subclass's method hide its base's other overloads,** as in C++? Here it doesn't. It only
  replaces the one with the same name and parameter types.

## Rules that must always hold
1. A declaration is paired only if it works for every argument count that it allows.
2. A call goes to the cheapest engine function that can take it.
3. Two equally good engine functions are reported as ambiguous, whatever their order in the file.
4. Every engine function is listed exactly once, as bound, hidden or unreachable.
5. No call is paired with a hidden function, or through a conversion that isn't allowed.
6. A call that loses information is always reported.
