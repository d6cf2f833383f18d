# Notes

## Open questions
- **Should an `extends` be checked against the base's own bases too?** Here only the base that it names
  is. So if a row lets `Handle extends Node` pass, `Grip extends Handle` can be clean with no row that
  takes a Grip to a Node.
- **Can a static method be a `const` method's twin?** Here it can't, since no call could go to it in the
  other's place, and rule 2 would break. Nor are free functions twins. C++ allows neither pair.

## Rules that must always hold
1. A declaration is paired only if it works for every argument count that it allows.
2. A call goes to the cheapest engine function that can take it.
3. Twins aside, two equally good engine functions are reported as ambiguous, whatever their order in
   the file.
4. Every engine function is listed exactly once, as bound, hidden or unreachable.
5. No call is paired with a hidden function, or through a conversion that isn't allowed.
6. A call that loses information is always reported, whether it loses it by a row, by a writable
   reference or by cutting an object down to its base.
7. No call goes to a method that's shadowed in its class.

## Other rules
- Calls are ranked by their declared types. A script that passes a subclass may reach another overload.
- Each argument count is resolved by itself, so one declaration may pair with several overloads:
  `play(name, speed?)` with both `Play(name)` and `Play(name, speed)`.
- An overload is wrong only in the three ways that README.md's table of findings gives.
- Defaults and results add no cost, and a nearer class has no advantage. So `F(int)` ties with
  `F(int, int = 0)`, until one is marked hidden.
- An ignored `const` twin is named in no finding, and its reason is its twin even if no declaration
  leads to either. If it has several twins, one that isn't hidden is enough.
- Methods, static methods, constructors and free functions only match their own kind.
- A script class inherits its base's constructor, but an engine class doesn't.
- A script class that declares a name again replaces all that it would inherit by that name.
- Among the methods that aren't shadowed, an override, even a hidden one, replaces its bases' methods of
  the same kind, name and parameter types.
- A constructor shadows nothing, and a `using` can't name one. A `using` names just one method, and
  doesn't change whether that's hidden.
- An override in an engine class that no script class reaches is unreachable, even if it's virtual.
- Any `GetX` or `IsX` stops `x` from being read by `X()`, even one that's hidden or needs an argument.
  One that's shadowed doesn't.
- A tag is part of a type's spelling, so `class Node*` needs a row, where `Node*` doesn't.
- A property's getter and setter are paired separately, so one can be bound without the other.
- An `extends` is met by any conversion, even a lossy one. It isn't checked if the base matches no
  engine class.
- A reference that's left to its default loses nothing. Nor does a script class's object that's passed
  to a writable reference, unless that's to a pointer, even if no engine class matches its class.
- A lossy or wrongly picked function is still bound.
- Leading underscores count in a name. A prefix, or Get, Is or Set, comes off only where a capital or
  an underscore starts a new word, so `Setup` isn't the setter of `up`. An empty prefix is ignored.
- A script class that matches several engine classes takes the one that's spelled exactly like it.
  Without one, the input is refused.
- A repeated class, an undeclared base, an inheritance cycle and a repeated conversion are refused.
- Argument counts with the same problem share a finding. Its example and costs are the longest call's.
- Findings follow the script's lines, and those about an `extends` come first on theirs. Each list of
  engine functions is sorted by signature.
