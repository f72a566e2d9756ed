# unsafe_together
This Stet package finds edits that are each fine alone, but break a record when they're made at the same time. Say that a contact must have an email or a phone. One person removes the email while another removes the phone. Each saw that the other method was still there, and the contact ends up with neither.

You describe the record's fields, its constraints and the operations that change it, in a short text called a *schema*. The package shows an example for each dangerous pair of operations, and tells you what each one should check before it saves. It only reads the schema, so the real record can be in any database.

## Try it
Set `PACKAGE` to the path of this folder, and run this in an empty one:

```sh
stet new . tool empty --name check_edits
stet add "$PACKAGE" local/unsafe_together
cat > src/main.stet <<'END'
import local/unsafe_together

fn main() {
  report = unsafe_together.analyze("""
    field email: optional text
    field phone: optional text
    constraint reachable: has email or has phone
    operation remove_email: remove email
    operation remove_phone: remove phone
    """)

  Console.print("{report}")
}
END
stet run
```
The last command prints this report:

```text
Dangerous: remove_email with remove_phone
  start: email = present, phone = present
  remove_email alone: email = absent
  remove_phone alone: phone = absent
  both, in that order: email = absent, phone = absent
  breaks: reachable

Pairs: 1 dangerous, 0 unfinished, 2 safe.

Before saving, compare the versions of: email, phone
  remove_email needs: phone
  remove_phone needs: email
```
It found a *race*: two writers read the same valid record, each makes a change that would be fine alone, and the second save leaves the record invalid. The two safe pairs are each operation with itself. demo/main.stet is a larger example.

## What to do with the advice
**Make the checks in your real code.** `remove_email needs: phone` means that this operation should save only if the phone is still as it read it. That's a *version check*. Compare the field's value, or a version number that changes whenever the value does, in the same atomic step as the save:

```sql
UPDATE contacts SET email = NULL WHERE id = :id AND phone IS NOT DISTINCT FROM :old_phone
```
If that matches no row, someone else saved first, so read the record again and decide afresh.

**If the report lists late checks, use those instead,** unless at most one save can come between a writer's read and its own save. A *late save* is one that lands after any number of others, and it can break a record that no two writers could. The *late checks* are made in the same way, and stop that too. A report that doesn't mention them has found that the version checks are enough.

**Then add the checks to the schema,** with `compares`, and run it again:

```text
operation remove_email compares phone: remove email
operation remove_phone compares email: remove phone
```
```text
Pairs: 0 dangerous, 0 unfinished, 3 safe.
```
`report.is_safe()` is now true. Expect that in one of your tests, and it will fail if someone adds an unsafe operation to the schema. `compares` is one kind of [safeguard](#safeguards), and the others can refuse fewer saves.

Two other things keep a schema from being called safe:
- `Unfinished` means that a search gave up, so the answer could go either way. The advice still covers it. Give `analyze` a larger `max_steps`, or see [what makes a search slow](#times).
- `Never accepted` means that no valid record lets an operation go ahead. That's usually a slip in the schema, and it can hide a race.

The package only looks for broken bounds and constraints. An update that's lost without breaking one isn't reported, so `set balance to balance - amount` is safe with itself.

## What's proved, and what's only tested
These are proved of the report that `analyze` returns, for every schema and every `max_steps`:
- **Safe means safe.** A pair that's called safe has no race, in either order, and no pair is left out. If an operation is called safe when late, its version checks stop every late save that would break the record. If `is_safe()` is true, the record stays valid with just the declared safeguards, however many writers save.
- **Every example is real.** A race's example starts valid, stays valid under either operation alone, and is invalid under both. A late example is a late save that gets past the version checks and breaks the record. Each lists just the rules that it breaks, and gets past every safeguard.
- **The advice is enough, even if searches were unfinished.** The version checks stop every race of two writers, including each example. The late checks keep the record valid with any number of writers. If you add them to `compares` and change nothing else, the new report calls nothing dangerous.
- **The advice has nothing to spare,** unless the report says that it may. No field can be left out of the common list or an operation's own, though a different list may be shorter. A field that you mark as [costly](#costly-fields) is in such a list only if the unmarked ones that it could draw on wouldn't do. An operation's own list never has a field that it already compares.
- **Slips aren't called safe.** If no record is valid, or an operation can never be accepted, `is_safe()` isn't true. The report says so unless that search was unfinished, and never says so wrongly.

The proofs have these limits:
- They're about the schema as it was parsed, and the report as data.
- They don't say that a search finishes. A report that called every search unfinished, and said that its checks may be needless, would meet them.
- They take your word about the real code. The record starts valid, and only the schema's operations change it. Each writer reads it at one moment, and makes its checks and its save in one atomic step. The declared safeguards are in place.
- A late save may rest on a stored record that would never arise, so a late example may never happen, and a late check may be cautious.

These are only tested:
- A schema's text is read as this page says, and a mistake in it is refused with its place. Made-up schemas use the whole language, and both what's parsed and what's reported are compared with a slow, plain version. That tries every record where ranges are short, and a sample where they're wide. Crowds of writers also try the advice in random orders.
- The report's text is right, and so is `has_safeguards`. Each pair is listed only once, and each operation's late checks come from the common list.
- Marking a field costly changes no pair's verdict or example, nor `is_safe()`. Where searches finish, a pair's own fields have a costly one only if the unmarked fields in its operations' lists wouldn't do.
- Searches finish on ordinary schemas, and nothing panics.
- The example above runs as shown. The SQL in the tables below is run in SQLite, and in no other database.

The exact statements are the claims on `analyze`, in unsafe_together.stet, and promises.stet defines their terms. [Smaller guarantees](#smaller-guarantees) lists the rest.

# Reference
You can skip the rest of this page until you need it. To work on the package itself, start with AGENTS.md, which says where the code is.

## The schema
```text
# Declare a field before you use it. Line breaks don't matter, except after a mark.
field stock: 0 to 1_000_000            # Both ends are included, and may be any 64-bit integers.
field reserved: 0 to 1_000_000
field is_listed: flag
field status: 'draft' | 'live'
field discount: optional 5 to 50       # Any field can be optional.
field photo: optional text             # Only its presence is tracked.

constraint covered: reserved <= stock
constraint presentable: status == 'live' implies has photo and is_listed

operation reserve(amount: 1 to 100) when status == 'live': increment reserved by amount
operation write_off: decrement stock
operation publish: set status to 'live', set is_listed to true
operation upload: set photo
operation reset: remove discount, remove photo
```
A record is valid if it's within its fields' bounds and meets every constraint. Parameters are declared like fields.

The *marks* [`enforced`](#safeguards) and [`costly`](#costly-fields) come before the word `field` or `constraint` that they mark, and on the same line. One at the end of a line, where SQL would have it, is refused. That can't catch every slip: **between two declarations on one line, a mark belongs to the second.** Both words can still be names, anywhere on a line.

| Change | What it saves |
|-|-|
| `set x to e` | The value that `e` had in the record that was read. If `e` is just a name, and that's absent, `x` becomes absent. A text is set with no `to`, or to another text. |
| `increment x`, `decrement x`, perhaps with `by e` | An atomic addition to whatever is stored by then. It makes an absent `x` present, counting from 0. For a writer that does the sum itself, write `set x to x + 1`. |
| `remove x` | That an optional field is absent. |

| Expressions, loosest first | |
|-|-|
| `a iff b` | Only at the top of a constraint, a `when` or a `rechecks` |
| `implies`, `or`, `and`, `not` | On conditions and flags |
| `==` `!=` `<` `<=` `>` `>=` | They chain. Flags and choices have only the first two. |
| `+` `-`, then `*` | Whole numbers. One side of `*` has to be a constant. |
| `has x`, `true`, `false`, `'live'`, `count(is_listed, has photo)`, `( )` | `count` takes flags, which include `has x`, and their `not`s. |

An absent number reads as 0, an absent flag as false, and an absent choice as none of its options.

## Races and late saves
A writer is *accepted* at the record that it read if its `when` and any `rechecks` hold there, and its changes alone would leave the record valid. When it saves, it checks nothing again but the declared [safeguards](#safeguards). A save that one of those refuses doesn't count as a race or a late save. Every pair is tried in both orders, including each operation with itself.

Some harm takes more than two writers. Someone starts to ship an order, someone else cancels it and then forgets the address, and the first save ships it to nowhere. No two of those are a race, so the report ends with:

```text
Dangerous when late: ship
  ship reads: status = 'paid', address = present
  stored by then: address = absent
  after its save: status = 'shipped', address = absent
  breaks: deliverable

Dangerous when late: forget
  forget reads: status = 'canceled', address = present
  stored by then: status = 'shipped'
  after its save: status = 'shipped', address = absent
  breaks: deliverable

Late checks, the ones to use when more than one save can come between read and save:
Before saving, compare the versions of: status, address
  ship needs: address
  forget needs: status
```
Each example shows the whole record that was read, and then how the later ones differ from it.

In a late save, the stored record is valid, and each of its fields either is as the writer read it, or has a value that some operation's change could give it. A `remove`, a text's bare `set` and a `set` to a constant each give just that one value. Any other change could give any value. This ignores when the other operations are accepted, and what safeguards they have.

An operation's *late verdict* says whether its safeguards and version checks stop every late save that breaks the record. If every late verdict is safe, the text says nothing of late saves.

## Safeguards
A safeguard is something that your writers or your store already do to refuse a save. Without any, two buyers can take the last seat, or one can take it while it's being removed:

```text
field seats: 0 to 9
field sold: 0 to 9
constraint fits: sold <= seats
operation buy(n: 1 to 3): increment sold by n
operation resize(n: 0 to 9): set seats to n
```
Its report shows both races, and ends with:

```text
Pairs: 2 dangerous, 0 unfinished, 1 safe.

Before saving, compare the versions of: seats, sold
  buy needs: seats, sold
  resize needs: sold
```
Declare `compares seats, sold` on `buy` and `compares sold` on `resize`, and `is_safe()` is true, so a test can rest on it. But of several buyers who read the record at once, all but one are refused, even while seats are free. A *recheck* tests a condition again on the stored record, so these are safe too, and only refuse a save that doesn't fit:

```text
operation buy(n: 1 to 3) rechecks sold + n <= seats: increment sold by n
operation resize(n: 0 to 9) rechecks sold <= n: set seats to n
```
```text
Pairs: 0 dangerous, 0 unfinished, 3 safe.
```
So is `enforced constraint fits: sold <= seats`, with no other change.

| Safeguard | What it asks of the real writer or store | In SQL, where `sold`, `seats` and `n` are required |
|-|-|-|
| `compares a, b` | The operation saves only if each of those fields is as it read it, in value and presence. A version check on them will do. | `UPDATE … WHERE id = :id AND a IS NOT DISTINCT FROM :old_a AND b IS NOT DISTINCT FROM :old_b` |
| `rechecks CONDITION` | The condition is part of being accepted, and may be anything that a `when` may. It's then tested again on the stored record, before the changes, with the same arguments. | `UPDATE shows SET sold = sold + :n WHERE id = :id AND sold + :n <= seats` |
| `enforced constraint …` | The store refuses any save, by any operation, that would leave the constraint broken. It refuses the whole save, whatever else that would break. | `CHECK (sold <= seats)` |
| `enforced field …` | The same, for that field's bounds. | `CHECK (sold BETWEEN 0 AND 9)`, with `NOT NULL` unless it's optional |

`when`, `compares` and `rechecks` come in that order before the colon, each at most once. `compares` takes fields that are declared above it, with no parameter and no repeat. `compares` and `rechecks` can still be names.

The report takes your word that the real code does these things:
- **All the tests and the save are one atomic step,** and a refused save changes nothing. A `SELECT` before the `UPDATE` is only a `when`. An `UPDATE` that matches no row was refused, so look at its count of rows.
- **A recheck doesn't change what's saved.** Where both are required, SQL's `SET sold = sold + :n` is `increment sold by n`. `set sold to sold + n` saves the sum from the record that was read, however the recheck turns out.
- **An absent value reads as it does here.** In SQL, a sum or a comparison with `NULL` is `NULL`. An increment then leaves the field absent, a `CHECK` lets the save through, and a `WHERE` refuses it. So write an optional field or parameter as below, in all three.

| Where every name is optional | In SQL |
|-|-|
| `increment points by bonus` | `SET points = COALESCE(points, 0) + COALESCE(:bonus, 0)` |
| `decrement points by bonus` | `SET points = COALESCE(points, 0) - COALESCE(:bonus, 0)` |
| `remove points` | `SET points = NULL` |
| `points >= bonus` | `COALESCE(points, 0) >= COALESCE(:bonus, 0)` |
| `has photo` | `photo IS NOT NULL` |
| `is_listed` | `COALESCE(is_listed, FALSE)` |
| `status == 'live'` | `status IS NOT DISTINCT FROM 'live'` |
| `status != 'live'` | `status IS DISTINCT FROM 'live'` |
| `status == wanted` | `status IS NOT DISTINCT FROM :wanted` |
| `count(is_listed, has photo)` | `CASE WHEN is_listed THEN 1 ELSE 0 END + CASE WHEN photo IS NOT NULL THEN 1 ELSE 0 END` |
| `enforced field points: optional 5 to 50` | `CHECK (points BETWEEN 5 AND 50)`, with no `COALESCE`, since an absent value is within its bounds |

The SQL for `compares` is right for absent values as it stands. Don't use `COALESCE` there, since it has to tell an absent value from 0.

The suggested checks are what's needed on top of the safeguards, and the text then says `Before saving, also compare the versions of:`. If the advice names a field that's declared below the operation, move the field's declaration above it before you add it to `compares`. Rename any parameter that then has the name of a field above it.

## Costly fields
Some fields are a poor choice to compare, such as a photo that would go back whole in every `WHERE`, or a total that the writer never loads. Put `costly` before `field`, and the advice names other fields in its place, even if that takes more of them:

```text
field net: 0 to 4
field tax: 0 to 2
costly field gross: 0 to 6
field paid: 0 to 6
constraint adds_up: gross == net + tax
constraint covered: paid <= gross
operation pay(n: 0 to 6): set paid to n
operation price(n: 0 to 4, t: 0 to 2): set net to n, set tax to t, set gross to n + t
```
```text
Before saving, compare the versions of: net, tax, paid
  pay needs: net, tax
  price needs: paid
```
Without the mark, `pay` needs gross. The mark applies to the version checks, the late checks, each operation's own list and each pair's fields.

**The advice still names a costly field if no others will do,** since the record could break without that check. So it does if the search for others was unfinished. To be rid of it, add a constraint that ties it to other fields, if your records keep one, or use a `rechecks` or an `enforced` rule.

An operation's own list comes from the common one, and a pair's fields come from its operations' lists, so they can only draw on those. If one operation has to compare a costly field, another may be told to as well, since the fields that could replace it for that one would be needless in the common list.

Only a field can be costly, and with `enforced` the order is `enforced costly field`. A costly field is like any other in constraints, changes, `compares` and examples. The mark isn't a safeguard, and changes no pair's verdict or example, nor `is_safe()`. It can change a late verdict, since that judges the version checks.

## The report
`analyze(schema, max_steps: 10_000_000)` fails with a `SchemaError`, which has a line and a column, or with `NoValidRecord` if it finds that the constraints contradict each other.

| | |
|-|-|
| `is_safe()` | Whether a valid record was found, every pair and every late verdict is safe, and every operation was shown to be accepted somewhere |
| `pairs` | Each pair's `one`, `other`, `verdict` and `fields_to_compare` |
| `verdict(one, other)` | `:safe`, `:dangerous(example)` or `:unfinished(obstacle)` |
| An `Example` | The `start` record, the `first` and `second` writers with their `arguments` and the record that each leaves `alone`, the record `after_both`, and what's `broken` |
| `version_checks` | The common list of `fields`, the fewer that each needs `by_operation`, and `is_minimal`, which is false if some may be needless |
| `late_saves` | A Map with each operation's late verdict, in declared order: `:safe`, `:dangerous(example)` or `:unfinished(obstacle)` |
| A `LateExample` | The `start` record that was read, the `arguments`, the record that's `stored` by then, the record `after_save`, and what's `broken` |
| `late_checks` | Like `version_checks`, but they hold however many saves come between |
| `never_accepted` | The operations that no valid record and no arguments can get accepted, in declared order |
| `acceptance_obstacles` | A Map of the operations for which that search was unfinished, and why. They aren't in `never_accepted`. |
| `record_obstacle` | Why the search for a valid record was unfinished, or none if it found one |
| `has_safeguards` | Whether the schema declares any |

A writer can compare the common list or just its own, which refuses fewer saves. Unless every late verdict is safe, any of the late checks' lists may differ from the version checks', and needn't include what those have.

**Unfinished searches.** A search stops after `max_steps` steps, or if its arithmetic outgrows 64-bit factors and 128-bit sums. The pair or the late verdict is then unfinished, which never counts as safe, and the checks cover it anyway. The limit is for each search. A pair needs one for each order and each bound or constraint that both operations touch, a late verdict needs one for each that its operation touches, and each operation needs one to show that it's accepted. An enforced rule needs none. What several searches have in common is simplified first, with as many steps again. The default is about half a second's work.

## Times
The search reasons about ranges, so wide ones cost little. What costs is a constraint that many operations touch, since every two of them need searches over all of its fields, and each dangerous pair's example holds four copies of the whole record. A whole analysis has no time limit, and `max_steps` doesn't limit that total. These times are for an optimized build, with one operation for each field:

| Fields | Each constraint has two fields | One constraint limits the sum of all |
|-|-|-|
| 30 | | 0.3 s |
| 60 | | 3 s |
| 100 | | 17 s |
| 200 | 0.2 s | 4 minutes, and 2 GB |
| 1,000 | 6 s | |

Late saves add little to those times. They cost more when many operations are dangerous when late, since each field in each of their lists takes a search. 60 counters in one sum, each with an operation that needs all 60, take 1 s.

Safeguards that make those schemas safe take about as long or less, and enforcing the sum takes almost no time. A recheck that falls just short can cost much more. 60 counters that each recheck their whole sum for room for one, and then add more, take 30 s, where they take 2 s with no recheck.

Each costly field in a list takes another search, and so does each field that replaces it. Marking all of 60 counters in one sum adds half to their time. One operation whose late checks trade 100 costly fields for 100 others takes 1.4 s, where it takes 0.7 s unmarked.

Here are some other shapes:

| Schema | Time |
|-|-|
| 20 seats that are held and then paid for, with a count of each and `paid <= held` | 0.3 s |
| The same, with `when` in place of `rechecks`, so that 40 pairs are dangerous | 5 s |
| Two forms that each save 100 flags, in constraints of two | 0.5 s |
| The same, with one more constraint that counts 100 of the flags | 25 s |
| One form that saves 150 optional texts, and an operation to remove each | 1.2 s |
| A workflow of 30 steps, each with a constraint that lists the stages after it | 1.5 s, or 5 s if the options are declared in a random order |

Three kinds of rule can leave a search unfinished even in a small schema. Each such search uses all of its steps, so they're slow too.
- An equation with factors that don't divide each other, such as `2 * a == 3 * b`, a rounded percentage or a cart's total over several prices. The search may have to try their values one by one, so narrow the ranges. Units such as `eggs == 12 * boxes + loose` are no trouble.
- Many fields that must all differ, with no value to spare, such as eight ranks from 1 to 8.
- A count over many members, if the answer takes more than adding up their constraints. `is_paid implies has holder` and `not (yes and no)` add up, so 20 seats never have more paid than held, and 20 members never give two majorities. Three flags that exclude each other in pairs don't, and nor do two flags that are only tied through a choice. Give each member a constraint that says it outright, such as `count(yes, no, abstains) <= 1`.

These times were measured by hand. A test limits the steps of each search for the 60 fields that share a constraint. test/speed.sh requires every search to finish for some seats, votes, forms and workflows, and allows 10 s for each schema.

## Smaller guarantees
These are proved too:
- `verdict` finds a pair by its names, in either order.
- To stop a race, the writer that saves second can compare the common list, its own list or the pair's `fields_to_compare`. The first writer of the pair's example changes a field in each of the three.
- A pair's fields come from its two operations' lists, which come from the common one. The pair may not need them all, and a safe pair has none.
- Each writer can choose between its own late checks and the common list. If every late verdict is safe, they're the same as the version checks.
- `never_accepted` is in declared order. `NoValidRecord` is reported only if no record is valid. If none is, you get either that or a `record_obstacle`.
- The parser gives no two fields, operations, parameters of one operation or options of one choice the same name. Each field gets a rule that allows just the kind and range that were read for it, and a writer is only accepted where its recheck holds.

The proof about adding the late checks to `compares` supposes at most 2^45 fields, and as many parameters to an operation. The new report may still have an unfinished search, or an operation that's never accepted.

One thing is checked on every call: that each value in an example is of its field's kind. If one weren't, `analyze` would panic, and not show a wrong example.
