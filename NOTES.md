# Notes

## Rules that must always hold
A race or a harmful late save counts only if no declared safeguard refuses the save.
1. **Safe means shown to be safe.** A pair is called safe only if no valid record and no arguments
   let it break the record, in either order. A schema is called safe only if some record is valid,
   every operation can be accepted, and its safeguards alone keep the record valid with any number
   of writers. A search that didn't finish says so, and never counts as safe.
2. **Every example is real.** It starts valid, each writer is accepted there, the last save gets
   past every safeguard, and the result is invalid, so no enforced rule is among what it breaks. In
   a late example, the writer also gets past its version checks, and the stored record is valid,
   with each field as it was read or at a value that some change could give it.
3. **The advice is enough,** even where searches were unfinished. The version checks catch every
   race of two writers, including each example. The late checks, with the safeguards, keep the
   record valid with any number of writers saving in any order. Once they're added to each
   operation's `compares`, no pair and no late verdict is dangerous. Whenever the version checks
   are shown to stop every harmful late save, the late checks are the same lists.
4. **The advice has nothing to spare,** unless the report says that it may. No check, late or not,
   is needless on top of the safeguards. A common list names a costly field only if the rest of that
   list and all the fields that aren't costly wouldn't do. Whatever the report says, an operation's
   own list has no field that it already compares.
5. **An operation that can be accepted is never listed as never accepted.**
6. **Marking a field costly changes no pair's verdict or example,** and doesn't change `is_safe()`.
7. **A mistake in a schema is refused with its place,** and never read as something else. So a mark
   never applies to a declaration that starts on a later line, and one that ends the schema is
   refused in the same way.

## Other rules
Reading a schema:
- A name is ASCII letters, digits and underscores, and doesn't start with a digit. These can't be
  names: `field constraint operation and or not implies iff has true false`.
- Names are unique among the fields, among the constraints and among the operations. A parameter
  can't share a name with a field that's declared above it.
- A number starts with a digit, and underscores after that are ignored.
- Any of Unicode's line breaks ends a comment, and none can be inside an option's quotes. A
  byte-order mark is refused.
- A sign that the language doesn't have is refused at that sign. After an operand, the message names
  it, and suggests `==` for `=` and `!=` for `<>`.
- An expression may nest 64 levels deep, so that a schema can't overflow the stack.

What a schema means:
- An operation may change a field only once, and all its expressions read the old record.
- Two choices can be compared or copied only if they list the same options in the same order. Two
  absent choices are equal.
- A chain of comparisons compares each two neighbors, so `a != b != c` allows `a == c`.
- A name in parentheses is still just a name, so `set x to (y)` copies an absent `y`.
- Copying an absent field into a required one makes the record invalid, so it isn't accepted.
- For a late save, `set x to 2 + 3` is a `set` to a constant. So is any expression whose names
  cancel, such as `y - y`, just as for `*`. A name by itself never is, even if its range has only
  one value.
- A change counts toward what a late save may find even if its operation is never accepted. An
  `increment` could even leave the field absent.

The report:
- An example breaks a constraint if one can be found for that order of saving, and else a bound. So
  does a late example.
- A write that stores the value that was already there isn't counted on to change a version.
- A safeguard counts as declared, for the word "also" in the advice, even if it can refuse nothing,
  like `rechecks true`.
- The common list of checks may have a field that one operation already compares, if another needs
  it.
- Where one of several costly fields has to be compared, the advice may name any of them, and the
  text doesn't remark that it's costly. A different common list might spare more operations one.
