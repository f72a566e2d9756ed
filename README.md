# unsafe_together
Finds pairs of operations that each keep a record valid alone, but can break it when both are accepted from the same starting state. It gives an example of each dangerous pair, and a small set of fields whose versions the writers should compare before they save. It also finds saves that break a record when several others come first, and operations that are never accepted.

Add it to a Stet program with `stet add PATH/TO/THIS/FOLDER local/unsafe_together`, and then:

```stet
import local/unsafe_together

fn main() {
  report = unsafe_together.analyze("""
    field email: optional text
    field phone: optional text
    constraint reachable: has email or has phone
    operation remove_email: remove email
    operation remove_phone: remove phone
    """)

  if not report.is_safe() { Console.print("{report}") }
}
```
```text
Dangerous: remove_email with remove_phone
  start: email = present, phone = present
  remove_email alone: email = absent
  remove_phone alone: phone = absent
  both, in that order: email = absent, phone = absent
  breaks: reachable

Pairs: 1 dangerous, 0 unfinished, 2 safe.

Before saving, compare the versions of: email, phone
  remove_email needs: phone
  remove_phone needs: email
```
demo/main.stet is a larger example.

## What it examines
Two writers read the same valid record. Each is *accepted* if its `when` holds there, and its changes alone would leave the record valid. Then one saves its changes, and the other saves its own on top, without checking again. It's a *race* if the record is now invalid. Every pair is tried in both orders, including each operation with itself.

**Late saves.** Any number of saves may come while a writer waits. Someone starts to ship an order, someone else cancels it and then forgets the address, and the first save ships it to nowhere. No two of those are a race.

In a *late save*, a writer reads a valid record and is accepted there, and then saves on top of some other stored record. That record is valid, and each of its fields either is as the writer read it, or has a value that some operation's change could give it. A `remove`, a text's bare `set` and a `set` to a constant each give just that one value. Any other change could give any value. This ignores when the other operations are accepted, so such a record might never arise, and a check may be cautious. For that order, the report ends with:

```text
Dangerous when late: ship
  ship reads: status = 'paid', address = present
  stored by then: address = absent
  after its save: status = 'shipped', address = absent
  breaks: deliverable

Dangerous when late: forget
  forget reads: status = 'canceled', address = present
  stored by then: status = 'shipped'
  after its save: status = 'shipped', address = absent
  breaks: deliverable

Late checks, the ones to use when more than one save can come between read and save:
Before saving, compare the versions of: status, address
  ship needs: address
  forget needs: status
```
Each example shows the whole record that was read, and then how the later ones differ from it. If every late verdict is safe, the text says nothing of late saves.

**Operations that are never accepted** race with nothing, so a slip of `>` for `<` in a `when` can hide a race. The text has a line `Never accepted: NAME` for each, and the schema isn't called safe.

**What it doesn't examine.** An update that's lost without breaking a bound or a constraint isn't dangerous, so `set balance to balance - amount` is safe with itself. And it assumes that the record only changes by the schema's operations.

## The schema
```text
# Declare a field before you use it. Line breaks don't matter.
field stock: 0 to 1_000_000            # Both ends are included, and may be any 64-bit integers.
field reserved: 0 to 1_000_000
field is_listed: flag
field status: 'draft' | 'live'
field discount: optional 5 to 50       # Any field can be optional.
field photo: optional text             # Only its presence is tracked.

constraint covered: reserved <= stock
constraint presentable: status == 'live' implies has photo and is_listed

operation reserve(amount: 1 to 100) when status == 'live': increment reserved by amount
operation write_off: decrement stock
operation publish: set status to 'live', set is_listed to true
operation upload: set photo
operation reset: remove discount, remove photo
```
A record is valid if it's within its fields' bounds and meets every constraint. Parameters are declared like fields.

| Change | What it saves |
|-|-|
| `set x to e` | The value that `e` had in the record that was read. If `e` is just a name, and that's absent, `x` becomes absent. A text is set with no `to`, or to another text. |
| `increment x`, `decrement x`, perhaps with `by e` | An atomic addition to whatever is stored by then. It makes an absent `x` present, counting from 0. For a writer that does the sum itself, write `set x to x + 1`. |
| `remove x` | That an optional field is absent. |

| Expressions, loosest first | |
|-|-|
| `a iff b` | Only at the top of a constraint or a `when` |
| `implies`, `or`, `and`, `not` | On conditions and flags |
| `==` `!=` `<` `<=` `>` `>=` | They chain. Flags and choices have only the first two. |
| `+` `-`, then `*` | Whole numbers. One side of `*` has to be a constant. |
| `has x`, `true`, `false`, `'live'`, `count(is_listed, has photo)`, `( )` | `count` takes flags, which include `has x`, and their `not`s. |

An absent number reads as 0, an absent flag as false, and an absent choice as none of its options.

## The report
`analyze(schema, max_steps: 10_000_000)` fails with a `SchemaError`, which has a line and a column, or with `NoValidRecord` if it finds that the constraints contradict each other.

| | |
|-|-|
| `is_safe()` | Whether a valid record was found, every pair and every late verdict is safe, and every operation was shown to be accepted somewhere |
| `pairs` | Each pair's `one`, `other`, `verdict` and `fields_to_compare` |
| `verdict(one, other)` | `:safe`, `:dangerous(example)` or `:unfinished(obstacle)` |
| An `Example` | The `start` record, the `first` and `second` writers with their `arguments` and the record that each leaves `alone`, the record `after_both`, and what's `broken` |
| `version_checks` | The `fields` for every writer to compare, the fewer that each needs `by_operation`, and `is_minimal` |
| `late_saves` | A Map with a verdict for each operation: `:safe` if its list in `version_checks` stops every late save that breaks the record, `:dangerous(example)` with one that gets past that list, or `:unfinished(obstacle)` |
| A `LateExample` | The `start` record that was read, the `arguments`, the record that's `stored` by then, the record `after_save`, and what's `broken` |
| `late_checks` | Like `version_checks`, but they hold however many saves come between |
| `never_accepted` | The operations that no valid record and no arguments can get accepted, in declared order |
| `acceptance_obstacles` | A Map of the operations for which that search was unfinished, and why. They aren't in `never_accepted`. |
| `record_obstacle` | Why the search for a valid record was unfinished, or none if it found one |

**Version checks.** Give each suggested field a version that changes whenever its value does, and have a writer save only if those versions are still the ones that it read, in one atomic step. That stops every race of two writers, and not only the examples. If `is_minimal` is true, no field can be left out, though some other set may be smaller.

**Late checks** are made in the same way, in place of the version checks, and are the ones to use when more than one save can come between a writer's read and its own save. If every late verdict is safe, they're the same lists. Otherwise any of the lists may differ, and one needn't include what `version_checks` has.

**Unfinished searches.** A search stops after `max_steps` steps, or if its arithmetic outgrows 64-bit factors and 128-bit sums. The pair or the late verdict is then unfinished, which never counts as safe, and the checks cover it anyway. The limit is for each search. A pair needs one for each order and each bound or constraint that both operations touch, a late verdict needs one for each that its operation touches, and each operation needs one to show that it's accepted. The default is about half a second's work.

**How long it takes.** The search reasons about ranges, so wide ones cost little. What costs is a constraint that many operations touch, since every two of them need searches over all of its fields, and each dangerous pair's example holds four copies of the whole record. A whole analysis has no time limit, and `max_steps` doesn't limit that total. These times are for an optimized build, with one operation for each field:

| Fields | Each constraint has two fields | One constraint limits the sum of all |
|-|-|-|
| 30 | | 0.3 s |
| 60 | | 3 s |
| 100 | | 17 s |
| 200 | 0.2 s | 5 minutes, and 2 GB |
| 1,000 | 6 s | |

Late saves add little to those times. They cost more when many operations are dangerous when late, since each field in each of their lists takes a search. 60 counters in one sum, each with an operation that needs all 60, take 10 s.

Two kinds of rule can leave a search unfinished even in a small schema:
- An equation with factors that don't divide each other, such as `2 * a == 3 * b`, over wide ranges. The search may have to try their values one by one, so narrow the ranges. Units such as `eggs == 12 * boxes + loose` are no trouble.
- Many fields that must all differ, with no value to spare, such as eight ranks from 1 to 8.

## What's proved, and what's only tested
These are proved of the report that `analyze` returns, for every schema and every `max_steps`. They start from the rules, guards and changes that the parser gives. promises.stet and late_promises.stet have their exact terms, and races/definitions.stet and races/late_definitions.stet say what they mean by a race and by a late save.
- A pair that's called safe has no race, in either order, from any valid record and with any arguments. A report leaves no pair out, and `verdict` finds a pair by its names in either order.
- A dangerous pair's `Example` is a race of those two operations. Its `start` is valid, both writers are accepted with the `arguments` shown, each `alone` is the valid record that it leaves, and `after_both` is the invalid one that they leave together. `broken` lists just the rules that it breaks.
- The version checks stop every race of two writers, even if searches were unfinished. That holds for `fields`, for the list in `by_operation` of the writer that saves second, and for a pair's `fields_to_compare` in both orders.
- In every example, the first writer changes a field in each of those three lists.
- If `is_minimal` is true, leaving any one field out of `fields`, or out of an operation's list, lets a race through.
- A pair's `fields_to_compare` come from its two operations' lists, which come from `fields`. A safe pair has none. They may not all be needed for that pair.
- If every writer makes its late checks, by its own list or by the common one, the record stays valid, with any number of writers saving in any order, even if searches were unfinished. This doesn't rest on the rule for what a late save may find, since races/history.stet proves that every such save fits it. The late checks also stop every other late save that would break the record.
- If `is_safe()` is true, the record stays valid in the same way with no checks at all.
- Each operation has a late verdict, in declared order. If it's safe, the operation's list in `version_checks` stops every late save that would break the record.
- A `LateExample` is a late save of its operation. `start` and `stored` are valid and fit the rule above, the writer is accepted with the `arguments` shown, and each field in its list in `version_checks` is as it was read. `after_save` is the invalid record that it leaves, and `broken` lists just the rules that it breaks.
- If `late_checks.is_minimal` is true, leaving any one field out of any of its lists lets through a late save that breaks the record. If every late verdict is safe, `late_checks` equals `version_checks`.
- `never_accepted` has just the operations that can't be accepted, in declared order, apart from any in `acceptance_obstacles`. If one can't be accepted, `is_safe()` isn't true.
- `NoValidRecord` is reported only if no record is valid. If none is, you get either that or a `record_obstacle`, and `is_safe()` isn't true.

Two things are proved of the parser. No two fields, operations, parameters of one operation or options of one choice have the same name. And each field has a rule that allows just the kind and range that were read for it.

One thing is checked on every call: that each value in an example is of its field's kind. If one weren't, `analyze` would panic, and not show a wrong example.

These are only tested (tests/):
- That a schema's text is read as this page says, including its parameters' bounds and absent values. Made-up schemas use the whole language, and both what's parsed and what's reported are compared with a plain version. That tries every record, argument and late save where ranges are short, and a sample where they're wide. It also checks which changes count as a `set` to a constant, and crowds of writers try the late checks in random orders.
- That a mistake in a schema is refused with its place.
- The text of a report, that it lists each pair only once, and that each operation's late checks come from the common list.
- That searches finish on ordinary schemas, including totals that are kept in several units, and that nothing panics. The proofs would allow calling every pair, late verdict and search for acceptance unfinished, with `is_minimal` false.

The times above were measured by hand. A test limits the steps of each search for the 60 fields that share a constraint.
