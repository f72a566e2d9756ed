# Notes

## Open questions
SPEC.md is a short brief, so these were decided here.
- **Does a pair include one operation run twice?** Yes. Two people can both withdraw.
- **Does a pair have to fail in both orders?** No. It's dangerous if either order of saving fails.
- **What does the second writer save?** Only its own changes, worked out from the old record. A
  `set` overwrites, and an `increment` adds to whatever is stored by then.
- **Is a lost update dangerous?** Only if the record ends up breaking a bound or a constraint. So
  `set balance to balance - amount` is safe with itself, though one withdrawal vanishes. It could be
  reported as a warning of its own.
- **Should the checks hold when a third save comes between?** They don't, since SPEC.md asks about
  pairs. README.md has two schemas that are called safe and break that way. Comparing every field
  would stop them, and refuse more saves.
- **Should an operation that's never accepted be reported?** It isn't, and it's safe with every
  other. So a slip in a `when`, such as `>` for `<`, can hide a race. A report could list these.
- **How long may a whole analysis take?** There's no limit. 200 fields in one sum take minutes, and
  so can a small schema with many unfinished pairs. A limit on the total would leave more unfinished.
- **Do equations such as `2 * a == 3 * b` have to be settled over wide ranges?** They may be left
  unfinished. Settling them all needs an exact method for whole numbers, with its own proof.
- **How small is a small set of fields?** No field can be left out of it. A different set may be
  smaller.

## Rules that must always hold
1. A pair is called safe only if no valid record and no arguments let it break the record, in
   either order.
2. Every example starts valid, stays valid under either operation alone, and is invalid under both.
3. The suggested version checks catch every reported example, and every other race of two writers.
4. A search that didn't finish says so, and never counts as safe.
5. No suggested check is needless, unless the report says that some may be.
6. A schema that no record can meet is never reported as safe.
7. A mistake in a schema is refused with its place, and never read as something else.

## Other rules
- A name is ASCII letters, digits and underscores, and doesn't start with a digit. These can't be
  names: `field constraint operation and or not implies iff has true false`.
- Any of Unicode's line breaks ends a comment, and none can be inside an option's quotes. A
  byte-order mark is refused.
- Names are unique among the fields, among the constraints and among the operations. A parameter
  can't share a name with a field that's declared above it.
- An operation may change a field only once, and all its expressions read the old record.
- Two choices can be compared or copied only if they list the same options in the same order.
- Two absent choices are equal.
- A chain of comparisons compares each two neighbors, so `a != b != c` allows `a == c`.
- A name in parentheses is still just a name, so `set x to (y)` copies an absent `y`.
- A number starts with a digit, and underscores after that are ignored.
- Copying an absent field into a required one makes the record invalid, so it isn't accepted.
- An expression may nest 64 levels deep, so that a schema can't overflow the stack.
- An example breaks a constraint if one can be found for that order of saving, and else a bound.
- A write that stores the value that was already there isn't counted on to change a version.
