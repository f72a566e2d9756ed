#!/usr/bin/env python3
# Runs README.md's SQL in SQLite.
import re
import sqlite3

readme = open("README.md", encoding="utf-8").read()


def a_member_who_left_and_joined_has_points():
    field, sql = re.findall(r"`SET (\w+) = ([^`]*\+[^`]*)`", readme)[-1]
    db = sqlite3.connect(":memory:")
    db.execute("CREATE TABLE t (points CHECK (points BETWEEN 0 AND 1000), is_member NOT NULL)")
    db.execute("INSERT INTO t VALUES (5, TRUE)")
    db.execute("UPDATE t SET is_member = FALSE, points = NULL")
    db.execute(f"UPDATE t SET is_member = TRUE, points = {sql.replace(field, 'points')}", {"n": 10})
    [(points,)] = db.execute("SELECT points FROM t")
    assert points == 10, f"`{sql}` left a member whose points are {points}"


a_member_who_left_and_joined_has_points()
