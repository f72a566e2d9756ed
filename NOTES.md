# Notes

## Open questions
None.

## Rules that must always hold
A race or a harmful late save counts only if no declared safeguard refuses the save.
1. A pair is called safe only if no valid record and no arguments let it break the record, in
   either order.
2. Every example starts valid, stays valid under either operation alone, and is invalid under both.
   It gets past every safeguard, so no enforced rule is among what it breaks.
3. The suggested version checks catch every reported example, and every other race of two writers.
4. A search that didn't finish says so, and never counts as safe. No verdict is traded for
   speed.
5. No suggested check, late or not, is needless on top of the safeguards, unless the report says
   that some may be. Even then, an operation's own list has no field that it already compares.
6. A schema that no record can meet is never reported as safe.
7. A mistake in a schema is refused with its place, and never read as something else.
8. The safeguards and the late checks together keep the record valid, with any number of writers
   saving in any order, even where searches were unfinished. If a schema is called safe, the
   safeguards alone do.
9. Every late example is real: both records are valid, each stored field is as it was read or has a
   value that some change could give it, the writer is accepted and gets past its version checks
   and every safeguard, and the result is invalid.
10. A schema is called safe only if its safeguards and version checks stop every late save that
    breaks the record. Whenever they're shown to, the late checks are the same lists.
11. A schema with an operation that can never be accepted is never called safe, and one that can be
    accepted is never listed. A recheck is part of being accepted.
12. Once each operation's late checks are added to its `compares`, no pair and no late verdict is
    dangerous.
13. Marking a field costly changes no pair's verdict or example, and doesn't change `is_safe()`.
14. A common list names a costly field only if the rest of that list and all the fields that aren't
    costly wouldn't do, unless the report says that some checks may be needless.
15. A mark never applies to a declaration that starts on a later line.

## Other rules
- A lost update that breaks no bound or constraint isn't dangerous.
- A whole analysis has no time limit. `max_steps` limits each search.
- A hard equation, such as `2 * a == 3 * b` over wide ranges, may leave a search unfinished.
- The schemas in speed/main.stet each take under 10 s in an optimized build, with every search
  finished.
- A small set of fields is one with nothing to spare. A different set may be smaller.
- A name is ASCII letters, digits and underscores, and doesn't start with a digit. These can't be
  names: `field constraint operation and or not implies iff has true false`.
- Any of Unicode's line breaks ends a comment, and none can be inside an option's quotes. A
  byte-order mark is refused.
- A mark that's the last word of a schema is refused like one at the end of any other line.
- Names are unique among the fields, among the constraints and among the operations. A parameter
  can't share a name with a field that's declared above it.
- `compares` names only fields that are declared above its operation, though the advice may name
  one that's declared below.
- An operation may change a field only once, and all its expressions read the old record.
- Two choices can be compared or copied only if they list the same options in the same order.
- Two absent choices are equal.
- A chain of comparisons compares each two neighbors, so `a != b != c` allows `a == c`.
- A sign that the language doesn't have is refused at that sign. After an operand, the message names
  it, and suggests `==` for `=` and `!=` for `<>`.
- A name in parentheses is still just a name, so `set x to (y)` copies an absent `y`.
- A number starts with a digit, and underscores after that are ignored.
- Copying an absent field into a required one makes the record invalid, so it isn't accepted.
- An expression may nest 64 levels deep, so that a schema can't overflow the stack.
- An example breaks a constraint if one can be found for that order of saving, and else a bound. So
  does a late example.
- A write that stores the value that was already there isn't counted on to change a version.
- For a late save, `set x to 2 + 3` is a `set` to a constant. So is any expression whose names
  cancel, such as `y - y`, just as for `*`. A name by itself never is, even if its range has only
  one value.
- A change counts toward what a late save may find even if its operation is never accepted, and
  whatever safeguards it has. An `increment` could give any value, even absence.
- A safeguard counts as declared, for the word "also" in the advice, even if it can refuse nothing,
  like `rechecks true`.
- The common list of checks may have a field that one operation already compares, if another needs
  it.
- The advice names a costly field, with no remark, where no other fields will do or the search for
  them was unfinished.
- An operation's own list draws only on the common one, and a pair's fields on its operations'
  lists. No field joins the common list just to spare one operation a costly field.
- Where one of several costly fields has to be compared, the advice may name any of them. And a
  different common list might spare more operations a costly field.
