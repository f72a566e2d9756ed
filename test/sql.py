#!/usr/bin/env python3
# Runs README.md's SQL in SQLite, and holds it against what README.md says that a schema means.
import itertools
import re
import sqlite3

readme = open("README.md", encoding="utf-8").read()


def a_member_who_left_and_joined_has_points():
    sql = sql_for("increment points by bonus")
    db = sqlite3.connect(":memory:")
    db.execute("CREATE TABLE t (points CHECK (points BETWEEN 0 AND 1000), is_member NOT NULL)")
    db.execute("INSERT INTO t VALUES (5, TRUE)")
    db.execute("UPDATE t SET is_member = FALSE, points = NULL")
    db.execute(f"UPDATE t {sql}, is_member = TRUE", {"bonus": 10})
    [(points,)] = db.execute("SELECT points FROM t")
    assert points == 10, f"`{sql}` left a member whose points are {points}"


# None is an absent value. The names in README.md's seats are required, and the rest are optional.
NUMBERS = [None, -1, 0, 1, 5, 50, 51]
CHOICES = [None, "draft", "live"]
VALUES = {
    "points": NUMBERS, "bonus": NUMBERS, "a": NUMBERS, "old_a": NUMBERS, "b": CHOICES, "old_b": CHOICES,
    "status": CHOICES, "wanted": CHOICES, "is_listed": [None, False, True], "photo": [None, "", "x"],
    "n": [1, 3], "seats": [0, 1, 9], "sold": [-1, 0, 1, 9, 10],
}

# What each change leaves in points.
CHANGES = {
    "increment points by bonus": lambda points, bonus: (points or 0) + (bonus or 0),
    "decrement points by bonus": lambda points, bonus: (points or 0) - (bonus or 0),
    "remove points": lambda points: None,
}

EXPRESSIONS = {
    "points >= bonus": lambda points, bonus: (points or 0) >= (bonus or 0),
    "has photo": lambda photo: photo is not None,
    "is_listed": lambda is_listed: is_listed is True,
    "status == 'live'": lambda status: status == "live",
    "status != 'live'": lambda status: status != "live",
    "status == wanted": lambda status, wanted: status == wanted,
    "count(is_listed, has photo)": lambda is_listed, photo: (is_listed is True) + (photo is not None),
}

# Whether each safeguard lets a save through.
SAFEGUARDS = {
    "compares a, b": lambda a, b, old_a, old_b: a == old_a and b == old_b,
    "rechecks CONDITION": lambda sold, seats, n: sold + n <= seats,
    "enforced constraint …": lambda sold, seats: sold <= seats,
    "enforced field …": lambda sold: 0 <= sold <= 9,
    "enforced field points: optional 5 to 50": lambda points: points is None or 5 <= points <= 50,
}


def sql_for(phrase):
    """Returns the first code in the last column of the phrase's row in a table."""
    row = re.search(rf"^\| `{re.escape(phrase)}` \|(?:.*\|)? `([^`]*)`[^|]*\|$", readme, re.M)
    assert row, f"README.md gives no SQL for `{phrase}`"
    return row[1]


def check(meanings, run):
    for phrase, meaning in meanings.items():
        sql = sql_for(phrase)
        names = meaning.__code__.co_varnames
        for values in itertools.product(*(VALUES[name] for name in names)):
            given = dict(zip(names, values), id=1)
            db = sqlite3.connect(":memory:")
            db.execute(f"CREATE TABLE shows ({', '.join(given)})")
            db.execute(f"INSERT INTO shows VALUES (:{', :'.join(given)})", given)
            assert run(db, sql, given) == meaning(*values), f"`{sql}` isn't `{phrase}` for {given}"


def changed(db, sql, given):
    db.execute(f"UPDATE shows {sql}", given)
    return evaluated(db, "points", given)


def evaluated(db, sql, given):
    return db.execute(f"SELECT {sql} FROM shows", given).fetchone()[0]


def is_saved(db, sql, given):
    if sql.startswith("UPDATE"):
        return db.execute(sql.replace("…", "shows SET id = id"), given).rowcount == 1
    db.execute(f"CREATE TABLE checked ({', '.join(given)}, {sql})")
    return db.execute("INSERT OR IGNORE INTO checked SELECT * FROM shows").rowcount == 1


check(CHANGES, changed)
check(EXPRESSIONS, evaluated)
check(SAFEGUARDS, is_saved)
a_member_who_left_and_joined_has_points()
