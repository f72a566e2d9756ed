#!/usr/bin/env python3
# Runs README.md's example in an empty folder, and then follows its advice.
import os
import pathlib
import re
import subprocess
import tempfile

readme = open("README.md", encoding="utf-8").read()
blocks = re.findall(r"^```\w+\n(.*?)^```$", readme, re.M | re.S)
commands, report, _sql, advised, safe_report = blocks[:5]


def run(script, folder):
    env = dict(os.environ, PACKAGE=os.getcwd())
    done = subprocess.run(["sh", "-ec", script], cwd=folder, env=env, capture_output=True, text=True)
    assert done.returncode == 0, done.stdout + done.stderr
    return done.stdout


with tempfile.TemporaryDirectory() as folder:
    printed = run(commands, folder)
    assert printed.endswith("\n" + report), printed

    main = pathlib.Path(folder, "src/main.stet")
    source = main.read_text()
    for line in advised.splitlines():
        source = source.replace(re.sub(r" compares \w+", "", line), line)

    main.write_text(source)
    printed = run("stet run", folder)
    assert printed == safe_report, printed
