# Notes

## Open questions
None.

## Rules that must always hold
1. A declaration is paired only if it works for every choice of members, at every argument count
   that it allows.
2. A call goes to the cheapest engine function that can take it, just as if its members had been declared
   alone. Twins aside, two equally good functions are reported as ambiguous, whatever their order in the
   file.
3. Every engine function is listed exactly once, as bound, hidden or unreachable. None is both bound
   and hidden.
4. No call goes to a function that's hidden or is shadowed in its class, or through a conversion that
   isn't allowed.
5. A call that loses information is always reported, whether it loses it by a row, by a writable
   reference, by a buffer that the engine fills or by cutting an object down to its base. An argument's
   member that works never hides another's loss, tie or failure.
6. Leaving an argument out by `undefined` goes to the same function as leaving it out by writing nothing.
7. Adding an optional parameter at the end of a declaration never hides that one of its calls goes to
   the wrong overload.

## Other rules
These are the ones that neither SPEC.md nor README.md gives.

### Reading the files
- A repeated class, an undeclared base, an inheritance cycle and a repeated conversion are refused. Two
  rows that differ only in `const` or `&` are the same conversion.
- The first repeated function in the file is refused, if nothing else is wrong with the listing. For
  repeats, a `const` in a template's arguments counts as it does in C++.
- `volatile` and `__restrict` are ignored after a `*` even in a template's arguments, and also for
  repeats, so `Node* volatile&` repeats `Node*&`. Anywhere else they're part of the spelling.
- A tag is part of a type's spelling, so `class Node*` needs a row, where `Node*` doesn't. A free
  function's result may begin with one.
- A union may have just one member, as `| number` does, and an empty one, as in `A | | B`, is skipped.
  Members are compared by spelling, so `"add"` and `'add'` are two. Parentheses stay on a type that's
  neither a union nor a member, so `(number)` needs its own row.
- The first declaration with over 10,000 calls is refused, even if no engine function has its name.

### Names and inheritance
- Methods, static methods, constructors and free functions only match their own kind.
- A prefix, or Get, Is or Set, comes off only where a capital or an underscore starts a new word, so
  `Setup` isn't the setter of `up`. An empty prefix is ignored.
- A script class that matches several engine classes is refused, unless one is spelled exactly like it.
- A property's getter and setter are paired separately, so one can be bound without the other, and each
  has its own 10,000 calls.
- Any `GetX` or `IsX` stops `x` from being read by `X()`, even one that's hidden or needs an argument.
  One that's shadowed doesn't.
- A script class inherits its base's constructor, but an engine class doesn't. A script class that
  declares a name again replaces all that it would inherit by that name.
- Among the methods that aren't shadowed, an override, even a hidden one, replaces its bases' methods of
  the same kind, name and parameter types. An override in an engine class that no script class reaches is
  unreachable, even if it's virtual.
- A constructor shadows nothing, and a `using` can't name one. A `using` names just one method, and
  doesn't change whether that's hidden.

### Conversions and ranking
- Defaults and results add no cost, and a nearer class has no advantage. So `F(int)` ties with
  `F(int, int = 0)`, until one is marked hidden. So do two functions that differ just in `const` but aren't
  twins.
- A `const` twin is ignored if any one of its twins isn't hidden, unless it's hidden itself. It's then
  named in no finding, and its reason is its twin even if no declaration leads to either.
- A row for `null` or a quoted type overrides only the conversion to or from the engine type that it
  names. `null` is no result without a row, so `Sprite | null` can't take a `Node*`.
- No row lets a `void` member take another result. `void <- Error` applies only to a plain `void`.
- A parameter whose whole type is `undefined` is left out as a member would be, so no call ends with it.
  The full calls are the longest that remain.

### Losses
- A reference that's left to its default loses nothing. A script class's object is let off the rule for
  writable references even if no engine class matches its class.
- A quoted type that uses `string`'s row loses all that a string would, by a lossy row or by a buffer.
- A union that's kept whole by a row for a pointer to `const` loses what's written to a buffer, even
  `Node | null`. A `char*&` has one line for that loss, as a writable reference.

### The report
- Findings follow the script's lines, and those about an `extends` come first on theirs. A declaration's
  are in the order of their first calls. Calls are ordered by count, then by members as written, with the
  first argument changing slowest.
- Each list of engine functions is sorted by signature. Those that share one go by result, kind, being
  hidden and how their arguments are passed, and then by their order in the file.
- A finding's subject names the counts at which any of its calls has the problem, unless that's all of
  them. Its example and details are its first longest call's. But a lossy finding gives every loss of all
  its calls, once each, by argument and then by member, with the result last.
- A finding has an `only when` line for each union parameter of which its calls pass some members but
  not all. The line ends with `or left out` if one of those calls omits the parameter. An `undefined`
  that can leave the argument out is a member only if one of those calls gives a later argument.
- If a call is moved away from several functions at the greatest count that shows it, the finding names
  the first longer call's. Calls that are moved at different counts don't share a finding.
