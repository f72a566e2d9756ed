# Reviews

## 2027-01-09, at 7e981b4
One bug, which is about speed. No wrong answer and no panic.

**Tried,** through a caller built with `stet build`:
- 20,000 small made-up schemas with safeguards and costly fields, against a brute force written for this review. 8,000 of them had `max_steps` of 60 or 400. Verdicts, `is_safe()`, `never_accepted`, both kinds of checks and each pair's fields all agreed. Taking the marks off changed no pair's verdict or example.
- 6,500 made-up schemas with wide ranges, to see which searches finish.
- About 50 odd texts: keywords as names, other line breaks, 64-bit ends, deep nesting, very long lines and common slips.
- About 120 lifelike schemas of up to 200 fields: rotas, carts, timetables, seat maps, tax, long lists of options, and forms that save many fields at once.

### Bug: two operations that each save many fields take minutes
**Input.** 200 flags, 100 constraints of two fields each, and just two operations, so three pairs. This prints the schema:
```python
rows = range(100)
for i in rows:
    print(f"field a{i}: flag field b{i}: flag constraint c{i}: a{i} or b{i}")
for x in "ab":
    print(f"operation save_{x}(" + ", ".join(f"n{i}: flag" for i in rows) + "): "
          + ", ".join(f"set {x}{i} to n{i}" for i in rows))
```
It could be a settings page with 100 kinds of notice, each of which has to go by email or by text, and a form that saves each column.

**The right answer** should take seconds. No two constraints share a field, and one row alone takes 2 ms. The same fields and constraints, with one operation for each field, have 20,100 pairs and take 0.4 s. README.md gives 0.2 s for 200 fields in constraints of two, and blames slow runs on a constraint that many operations touch. Here only two touch each.

**What it did.** It took 6½ minutes, with the default `max_steps`, and then gave the expected report: one dangerous pair, and each operation needs the other's 100 fields. 25 rows take 0.7 s and 50 take 15 s, so twice the rows cost over 20 times as much.
- Optional texts, with `has a or has b`, take as long. Numbers from 0 to 1, with `a + b >= 1`, were stopped after 7½ minutes.
- One operation that saves the whole record does it too. With those optional texts, a `remove` for each field and one `save` of them all, 100 fields took 1 minute and 150 took over 7. Without `save`, 150 take 0.7 s.

### For the owner to decide
These aren't counted as bugs, since SPEC.md, README.md or NOTES.md allows each.
- **A rounded percentage leaves a two-field schema unfinished.** The report says so, but README.md's two kinds of rule that can do this don't name it, and tax is common. Here `set_net` with `set_tax` is unfinished. With ranges to 100_000, or a larger `max_steps`, it's called safe.
  ```text
  field net: 0 to 1_000_000
  field tax: 0 to 1_000_000
  constraint rounded: 100 * tax <= 19 * net < 100 * tax + 100
  operation set_net(n: 0 to 1_000_000): set net to n
  operation set_tax(t: 0 to 1_000_000): set tax to t
  ```
- **An operation can be told to compare a costly field that it could do without** (the second open question in NOTES.md). Here `publish` needs quality, though has_photo would do, and is what it's given if the three lines about featuring are taken out. The text doesn't remark on a costly field, so a writer that can't load one won't learn that there was another way.
  ```text
  costly field quality: 0 to 3
  field has_photo: flag
  field is_live: flag
  field is_featured: flag
  constraint tied: has_photo iff quality > 0
  constraint live: is_live implies quality > 0
  constraint featured: is_featured implies quality >= 2
  operation publish: set is_live to true
  operation feature: set is_featured to true
  operation upload(q: 0 to 3, p: flag): set quality to q, set has_photo to p
  ```
- **A lost update is called safe, even when it oversells.** With `sold <= seats` and `operation buy rechecks sold < seats: set sold to sold + 1`, `is_safe()` is true, though two buyers who read the record at once are counted as one. So is it for two withdrawals by `set balance to balance - n`. README.md says so, but the report gives no hint.

## 2027-01-09, at f1c41f2
Two more bugs, both about speed, and the first also leaves a safe schema unfinished. No wrong answer and no panic. The code hasn't changed since the review above, so its bug is still open.

**Tried,** through a caller built with `stet build`, where that review didn't look:
- 1,155 made-up schemas of 8 to 20 fields, which is too large for a brute force, with one thing changed at a time. Shuffling the declarations, marking fields costly and lowering `max_steps` to 0, 30 or 1,000 gave no verdict that disagreed. Adding the printed late checks to `compares` left nothing dangerous, with marks or without. Every search finished at the default.
- The same schemas on a00210c, from before costly fields. The text and each pair's fields were the same, and so was the total time.
- About 175 lifelike schemas of other kinds: votes, workflows, checklists, stored counts and totals, queues, leaderboards and meetings that can't overlap.
- One search's time beside 1,000 unrelated fields, 50,000 fields or options, empty schemas, misplaced words, and README.md's increment in SQLite.

### Bug: a constraint that follows from the others turns 0.6 s and safe into 5 minutes and unfinished
**Input.** 20 seats, each of which is held and then paid for, with a stored count of each. This prints the schema:
```python
seats = range(20)
for i in seats:
    print(f"field holder{i}: optional text field is_paid{i}: flag")
    print(f"constraint seat{i}: is_paid{i} implies has holder{i}")
print("field held: 0 to 20 field paid: 0 to 20")
print("constraint held_count: held == count(" + ", ".join(f"has holder{i}" for i in seats) + ")")
print("constraint paid_count: paid == count(" + ", ".join(f"is_paid{i}" for i in seats) + ")")
print("constraint sane: paid <= held")
for i in seats:
    print(f"operation hold{i} rechecks not has holder{i}: set holder{i}, increment held")
    print(f"operation pay{i} rechecks not is_paid{i}: set is_paid{i} to true, increment paid")
```
**The right answer** is `Pairs: 0 dangerous, 0 unfinished, 820 safe.`, with `is_safe()` true, in seconds. Without the line for `sane`, the program says just that in 0.6 s. That line changes no record's validity, since every paid seat is held. README.md gives 3 s for 60 fields in one sum, and this has 42 fields and neither of the two kinds of rule that it says can leave a search unfinished.

**What it did.** It took 5 minutes, with the default `max_steps`, and left 190 pairs and 20 late verdicts unfinished. It advises each `pay` to compare paid, and held too when late, though neither is needed. It does say that some checks may be needless. 12 seats take 4 s and 14 take 20 s. 16 take nearly 2 minutes, and are already unfinished.
- Two limits do it too, with no stored counts and no rechecks. With at most half of the seats held, and at most half paid, 18 seats took 43 s, and 20 were stopped after 100 s.
- So does a vote of 20 members, each with a flag for yes and one for no, and never both. If passing and failing each need a majority, `pass` with `fail` is unfinished, though that report takes only 5 s.

### Bug: a workflow with 31 valid records takes 3 minutes
**Input.** 30 steps that are signed in order, with one operation for each. This prints the schema:
```python
stages = [f"'s{i}'" for i in range(31)]
print("field stage: " + " | ".join(stages))
for i in range(30):
    later = " or ".join(f"stage == {s}" for s in stages[i + 1:])
    print(f"field signed{i}: optional text constraint c{i}: has signed{i} iff {later}")
    print(f"operation sign{i} when stage == {stages[i]}: set stage to {stages[i + 1]}, set signed{i}")
```
**The right answer** should take seconds. No operation has a parameter, and no two are accepted at the same record. Trying every pair and late save on the 31 records takes 0.01 s in Python. README.md warns of a constraint that many operations touch, but its time for 30 fields and 30 operations is 0.3 s.

**What it did.** It took 2 minutes 48 s, and then gave the right verdicts: 465 safe pairs, and 29 operations that are dangerous when late. 10 steps take 0.5 s, 20 take 18 s and 25 take 56 s. With `compares stage` on every operation, 30 steps are safe, and still take 25 s.

### For the owner to decide
These aren't counted as bugs, since SPEC.md, README.md or NOTES.md allows each.
- **`enforced` at the end of a line goes to the next line, and can make an unsafe schema safe.** SQL puts that word last, so it's an easy slip. Line breaks don't matter, so here it's `fits` that's enforced, and `is_safe()` is true. With the word before `field sold`, as was meant, two pairs are dangerous. `costly` at the end of a line marks the next field in the same way. Rule 7 in NOTES.md says that a mistake is never read as something else, and nothing in the text shows which rules were taken as enforced.
  ```text
  field seats: 0 to 9
  field sold: 0 to 9 enforced
  constraint fits: sold <= seats
  operation buy(n: 1 to 3): increment sold by n
  operation resize(n: 0 to 9): set seats to n
  ```
- **The late checks can name half of the record where one field would do.** For the workflow above they name 15 of the signatures, with `is_minimal` true, though stage alone makes it safe. With 6 steps they name three. NOTES.md allows a set that isn't the smallest, but SPEC.md asks for a small one, and each of these is a version to store.
- **A cart's total takes minutes, even with short ranges.** Take 12 quantities from 0 to 99, and `total == 199 * q0 + 499 * q1 + …`. Give each item one operation that adds one and its price, and one that clears it and takes off what it cost. That takes 96 s, and the late checks may still have needless fields. 5 items take 17 s. With `max_steps: 100_000`, 12 take 1.3 s and as many pairs are settled, though 4 late verdicts aren't. README.md says that such an equation can be unfinished over wide ranges, but not that it's slow.
- **SQL's increment isn't `increment` on an optional field.** README.md says that `SET sold = sold + :n` is `increment sold by n`, but `NULL + 10` stays `NULL`. This is called safe, and in SQLite `leave` and then `join` leaves a member with no points. README.md does ask that an absent value read as 0, but it shows `COALESCE` only for a `CHECK`.
  ```text
  enforced field points: optional 0 to 1000
  field is_member: flag
  constraint account: is_member implies has points
  operation join: set is_member to true, increment points by 10
  operation leave: set is_member to false, remove points
  ```
