# Reviews

## 2027-01-09, at 7e981b4
One bug, which is about speed. No wrong answer and no panic.

**Tried,** through a caller built with `stet build`:
- 20,000 small made-up schemas with safeguards and costly fields, against a brute force written for this review. 8,000 of them had `max_steps` of 60 or 400. Verdicts, `is_safe()`, `never_accepted`, both kinds of checks and each pair's fields all agreed. Taking the marks off changed no pair's verdict or example.
- 6,500 made-up schemas with wide ranges, to see which searches finish.
- About 50 odd texts: keywords as names, other line breaks, 64-bit ends, deep nesting, very long lines and common slips.
- About 120 lifelike schemas of up to 200 fields: rotas, carts, timetables, seat maps, tax, long lists of options, and forms that save many fields at once.

### Bug: two operations that each save many fields take minutes
**Input.** 200 flags, 100 constraints of two fields each, and just two operations, so three pairs. This prints the schema:
```python
rows = range(100)
for i in rows:
    print(f"field a{i}: flag field b{i}: flag constraint c{i}: a{i} or b{i}")
for x in "ab":
    print(f"operation save_{x}(" + ", ".join(f"n{i}: flag" for i in rows) + "): "
          + ", ".join(f"set {x}{i} to n{i}" for i in rows))
```
It could be a settings page with 100 kinds of notice, each of which has to go by email or by text, and a form that saves each column.

**The right answer** should take seconds. No two constraints share a field, and one row alone takes 2 ms. The same fields and constraints, with one operation for each field, have 20,100 pairs and take 0.4 s. README.md gives 0.2 s for 200 fields in constraints of two, and blames slow runs on a constraint that many operations touch. Here only two touch each.

**What it did.** It took 6½ minutes, with the default `max_steps`, and then gave the expected report: one dangerous pair, and each operation needs the other's 100 fields. 25 rows take 0.7 s and 50 take 15 s, so twice the rows cost over 20 times as much.
- Optional texts, with `has a or has b`, take as long. Numbers from 0 to 1, with `a + b >= 1`, were stopped after 7½ minutes.
- One operation that saves the whole record does it too. With those optional texts, a `remove` for each field and one `save` of them all, 100 fields took 1 minute and 150 took over 7. Without `save`, 150 take 0.7 s.

### For the owner to decide
These aren't counted as bugs, since SPEC.md, README.md or NOTES.md allows each.
- **A rounded percentage leaves a two-field schema unfinished.** The report says so, but README.md's two kinds of rule that can do this don't name it, and tax is common. Here `set_net` with `set_tax` is unfinished. With ranges to 100_000, or a larger `max_steps`, it's called safe.
  ```text
  field net: 0 to 1_000_000
  field tax: 0 to 1_000_000
  constraint rounded: 100 * tax <= 19 * net < 100 * tax + 100
  operation set_net(n: 0 to 1_000_000): set net to n
  operation set_tax(t: 0 to 1_000_000): set tax to t
  ```
- **An operation can be told to compare a costly field that it could do without** (the second open question in NOTES.md). Here `publish` needs quality, though has_photo would do, and is what it's given if the three lines about featuring are taken out. The text doesn't remark on a costly field, so a writer that can't load one won't learn that there was another way.
  ```text
  costly field quality: 0 to 3
  field has_photo: flag
  field is_live: flag
  field is_featured: flag
  constraint tied: has_photo iff quality > 0
  constraint live: is_live implies quality > 0
  constraint featured: is_featured implies quality >= 2
  operation publish: set is_live to true
  operation feature: set is_featured to true
  operation upload(q: 0 to 3, p: flag): set quality to q, set has_photo to p
  ```
- **A lost update is called safe, even when it oversells.** With `sold <= seats` and `operation buy rechecks sold < seats: set sold to sold + 1`, `is_safe()` is true, though two buyers who read the record at once are counted as one. So is it for two withdrawals by `set balance to balance - n`. README.md says so, but the report gives no hint.
