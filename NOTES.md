# Notes

## Open questions
None.

## Rules that must always hold
1. A declaration is paired only if it works for every choice of members, at every argument count
   that it allows.
2. A call goes to the cheapest engine function that can take it.
3. Twins aside, two equally good engine functions are reported as ambiguous, whatever their order in
   the file.
4. Every engine function is listed exactly once, as bound, hidden or unreachable. None is both bound
   and hidden.
5. No call is paired with a hidden function, or through a conversion that isn't allowed.
6. A call that loses information is always reported, whether it loses it by a row, by a writable
   reference, by a buffer that the engine fills or by cutting an object down to its base.
7. No call goes to a method that's shadowed in its class.
8. A call goes to the function that it would go to if its members had been declared alone.
9. An argument's member that works never hides another's loss, tie or failure.
10. Leaving an argument out by `undefined` goes to the same function as leaving it out by writing nothing.
11. The rules for `undefined` change nothing for a declaration that doesn't mention it.
12. Adding an optional parameter at the end of a declaration never hides that one of its calls goes to
    the wrong overload.

## Other rules
- Calls are ranked by their declared types. A script that passes a subclass may reach another overload.
- Each call is resolved by itself, so one declaration may pair with several overloads:
  `play(name, speed?)` with both `Play(name)` and `Play(name, speed)`.
- An overload is wrong only in the three ways that README.md's table of findings gives.
- Defaults and results add no cost, and a nearer class has no advantage. So `F(int)` ties with
  `F(int, int = 0)`, until one is marked hidden.
- Only methods that aren't static are twins. Any other two that differ just in `const` are ambiguous.
- An ignored `const` twin is named in no finding, and its reason is its twin even if no declaration
  leads to either. If it has several twins, one that isn't hidden is enough.
- Methods, static methods, constructors and free functions only match their own kind.
- A script class inherits its base's constructor, but an engine class doesn't.
- A script class that declares a name again replaces all that it would inherit by that name.
- Among the methods that aren't shadowed, an override, even a hidden one, replaces its bases' methods of
  the same kind, name and parameter types.
- A constructor shadows nothing, and a `using` can't name one. A `using` names just one method, and
  doesn't change whether that's hidden.
- An override in an engine class that no script class reaches is unreachable, even if it's virtual.
- Any `GetX` or `IsX` stops `x` from being read by `X()`, even one that's hidden or needs an argument.
  One that's shadowed doesn't.
- A tag is part of a type's spelling, so `class Node*` needs a row, where `Node*` doesn't. That's so
  in a free function's result too, which may begin with `struct` or `class`.
- A property's getter and setter are paired separately, so one can be bound without the other.
- An `extends` is met by any conversion, even a lossy one. It's checked only against the base that it
  names, and not at all if that matches no engine class.
- A reference that's left to its default loses nothing. Nor does a script class's object that's passed
  to a writable reference, unless that's to a pointer, even if no engine class matches its class.
- A quoted type that uses `string`'s row for `const char*` loses what's written to a `char*`. So does a
  union that's kept whole by such a row, even `Node | null`. A `char*&` has one line for that loss, as a
  writable reference.
- A lossy or wrongly picked function is still bound.
- Leading underscores count in a name. A prefix, or Get, Is or Set, comes off only where a capital or
  an underscore starts a new word, so `Setup` isn't the setter of `up`. An empty prefix is ignored.
- A script class that matches several engine classes takes the one that's spelled exactly like it.
  Without one, the input is refused.
- A repeated class, an undeclared base, an inheritance cycle and a repeated conversion are refused.
- Repeats are found by spelling, apart from `const`. So `unsigned` doesn't repeat `unsigned int`, nor
  `struct Node*` `Node*`, nor `volatile int` `int`. A `const` in a template's arguments counts as it does
  in C++. The first repeat in the file is refused, if nothing else is wrong with the listing.
- `volatile` and `__restrict` are ignored after any `*`, even in a template's arguments, and also for
  repeats, so `Node* volatile&` repeats `Node*&`. Anywhere else they're part of the spelling.
- A union may have just one member, as `| number` does. An empty one, as in `A | | B`, is skipped.
  Parentheses stay on a type that's neither a union nor a member, so `(number)` needs its own row.
- Members are compared by spelling, so `"add"` and `'add'` are two.
- A row keeps only its very spelling of a union whole. One for `A | B` doesn't cover `(A | B)`, `B | A`
  or the `A | B` in `(A | B) | null`.
- No row lets a `void` member take another result. `void <- Error` applies only to a plain `void`.
- A row for `null` or a quoted type overrides only the conversion to or from the engine type that it
  names. A quoted type that uses a lossy row of `string` is lossy too.
- `null` is no result without a row, so `Sprite | null` can't take a `Node*`.
- In a call of a function, method or constructor, each `undefined` after the last argument that's given
  is left out, with or without a `?`. It isn't in the count or the example, and a call that can be made
  both ways is one call, also for the limit of 10,000.
- An `undefined` before an argument that's given doesn't take the engine's default. It's an ordinary type
  there, so `play("text", undefined, 1)` is missing against `Play(String, bool = false, double = 1)`.
- `undefined` is an ordinary type in a property or a result, and everywhere if the table has any row for
  it as an argument. A row for it as a result doesn't count, and a union with its own row is one type.
- A parameter whose whole type is `undefined` is left out in the same way, so no call ends with it. The
  full calls are the longest that remain.
- A property's getter and setter each have their own 10,000 calls. The first declaration with more is
  refused, even if no engine function has its name.
- Calls are ordered by count, then by members as written, with the first argument changing slowest.
- Calls with the same problem share a finding, whatever their counts and members. Its subject names the
  counts at which any call has the problem, unless that's all of them. Its example and details are its
  first longest call's. But a lossy finding gives every loss of all its calls, once each, by argument
  and then by member, with the result last.
- A finding has an `only when` line for each union parameter of which its calls pass some members but
  not all. The line ends with `or left out` if one of those calls omits the parameter. An `undefined`
  that can leave the argument out is a member only if one of those calls gives a later argument.
- A shorter call can be moved at one count even if a greater count's call goes to its own function. If
  it's moved away from several functions at the greatest count that shows it, the finding names the first
  call's. Calls that are moved at different counts don't share a finding.
- Findings follow the script's lines, and those about an `extends` come first on theirs. A declaration's
  are in the order of their first calls. Each list of engine functions is sorted by signature.
