# unsafe_together
Finds pairs of operations that each keep a record valid alone, but can break it when both are accepted from the same starting state. It gives an example of each dangerous pair, and a small set of fields whose versions the writers should compare before they save.

Add it to a Stet program with `stet add PATH/TO/THIS/FOLDER local/unsafe_together`, and then:

```stet
import local/unsafe_together

fn main() {
  report = unsafe_together.analyze("""
    field email: optional text
    field phone: optional text
    constraint reachable: has email or has phone
    operation remove_email: remove email
    operation remove_phone: remove phone
    """)

  if not report.is_safe() { Console.print("{report}") }
}
```
```text
Dangerous: remove_email with remove_phone
  start: email = present, phone = present
  remove_email alone: email = absent
  remove_phone alone: phone = absent
  both, in that order: email = absent, phone = absent
  breaks: reachable

Pairs: 1 dangerous, 0 unfinished, 2 safe.

Before saving, compare the versions of: email, phone
  remove_email needs: phone
  remove_phone needs: email
```
demo/main.stet is a larger example.

## What it examines
Two writers read the same valid record. Each is *accepted* if its `when` holds there, and its changes alone would leave the record valid. Then one saves its changes, and the other saves its own on top, without checking again. It's a *race* if the record is now invalid. Every pair is tried in both orders, including each operation with itself.

**It only examines two writers at a time.** With three contact methods, any two removals are safe, yet three at once leave none. An update that's lost without breaking anything isn't reported either.

## The schema
```text
# Declare a field before you use it. Line breaks don't matter.
field stock: 0 to 1_000_000            # Both ends are included, and may be any 64-bit integers.
field reserved: 0 to 1_000_000
field is_listed: flag
field status: 'draft' | 'live'
field discount: optional 5 to 50       # Any field can be optional.
field photo: optional text             # Only its presence is tracked.

constraint covered: reserved <= stock
constraint presentable: status == 'live' implies has photo and is_listed

operation reserve(amount: 1 to 100) when status == 'live': increment reserved by amount
operation write_off: decrement stock
operation publish: set status to 'live', set is_listed to true
operation upload: set photo
operation reset: remove discount, remove photo
```
A record is valid if it's within its fields' bounds and meets every constraint. Parameters are declared like fields.

| Change | What it saves |
|-|-|
| `set x to e` | The value that `e` had in the record that was read. If `e` is just a name, and that's absent, `x` becomes absent. A text is set with no `to`, or to another text. |
| `increment x`, `decrement x`, perhaps with `by e` | An atomic addition to whatever is stored by then. It makes an absent `x` present, counting from 0. For a writer that does the sum itself, write `set x to x + 1`. |
| `remove x` | That an optional field is absent. |

| Expressions, loosest first | |
|-|-|
| `a iff b` | Only at the top of a constraint or a `when` |
| `implies`, `or`, `and`, `not` | On conditions and flags |
| `==` `!=` `<` `<=` `>` `>=` | They chain. Flags and choices have only the first two. |
| `+` `-`, then `*` | Whole numbers. One side of `*` has to be a constant. |
| `has x`, `true`, `false`, `'live'`, `count(is_listed, has photo)`, `( )` | `count` takes flags, which include `has x`, and their `not`s. |

An absent number reads as 0, an absent flag as false, and an absent choice as none of its options.

## The report
`analyze(schema, max_steps: 10_000_000)` fails with a `SchemaError`, which has a line and a column, or with `NoValidRecord` if it finds that the constraints contradict each other.

| | |
|-|-|
| `is_safe()` | Whether every pair was shown to be safe |
| `pairs` | Each pair's `one`, `other`, `verdict` and `fields_to_compare` |
| `verdict(one, other)` | `:safe`, `:dangerous(example)` or `:unfinished(obstacle)` |
| An `Example` | The `start` record, the `first` and `second` writers with their `arguments` and the record that each leaves `alone`, the record `after_both`, and what's `broken` |
| `version_checks` | The `fields` for every writer to compare, the fewer that each needs `by_operation`, and `is_minimal` |

**Version checks.** Give each suggested field a version that changes whenever its value does, and have a writer save only if those versions are still the ones that it read, in one atomic step. That stops every race of two writers, and not only the examples. If `is_minimal` is true, no field can be left out, though some other set may be smaller.

**Unfinished pairs.** A search stops after `max_steps` steps, or if its arithmetic outgrows 64-bit factors and 128-bit sums. The pair is then unfinished, which never counts as safe, and the version checks cover it anyway. The limit is for each search, and a pair needs one for each order and each bound or constraint that both operations touch. The default is about half a second's work.

**How long it takes.** The search reasons about ranges, so wide ones cost little. What costs is a constraint that many operations touch, since every two of them need searches over all of its fields, and an example that lists the whole record. `max_steps` doesn't limit that total. These times are for an optimized build, with one operation for each field:

| Fields | Each constraint has two fields | One constraint limits the sum of all |
|-|-|-|
| 30 | | 0.3 s |
| 60 | | 3 s |
| 100 | | 17 s |
| 200 | 0.2 s | 5 minutes, and 2 GB |
| 1,000 | 6 s | |

Several equations with large factors are what a single search finds hardest.

## What's proved, and what's only tested
These are proved for every schema, starting from the form that the parser gives it. races/definitions.stet says what they mean by a race.
- A pair that's called safe has no race, in either order, from any valid record and with any arguments. A report leaves no pair out.
- A pair that's called dangerous has a race. The numbers behind its example start valid, stay valid under either operation alone, and are invalid under both.
- The fields that are chosen for an operation catch every race in which it saves second, even if searches were unfinished.
- `NoValidRecord` is reported only if no record is valid.

These are only tested, mostly by comparing reports with trying every record and argument on thousands of small made-up schemas (tests/):
- That a schema's text is read as this page says, including its bounds and absent values.
- Turning the numbers and the chosen fields into the names and values of a report, and into its text.
- That no field can be left out when `is_minimal` is true.
- That searches finish on ordinary schemas, and that nothing panics. The proofs would allow calling every pair unfinished.
