#!/usr/bin/env python3
"""Adds queries that would give a host a whole number to a copy of the app, which mustn't compile."""
import pathlib
import shutil
import subprocess

PROJECT = pathlib.Path(__file__).resolve().parent.parent

# A page's cursor has the key of its last row, and these indexes' keys are whole numbers.
INDEXES = ["number", "prefixed_number"]
LEAK = """
export query next_by_INDEX(db: State) -> Text? {
  db.contacts.all_by(it => it.INDEX).page("", 1, (id, _) => some(copy id)).next
}
"""

for folder in ["src", "share", "site/src", "saved"]:
    shutil.copytree(PROJECT / folder, f"app/{folder}")
for file in ["package.stet", "site/index.html", "site/style.css"]:
    shutil.copy(PROJECT / file, f"app/{file}")
with open("app/src/desk.stet", "a") as desk:
    desk.writelines(LEAK.replace("INDEX", index) for index in INDEXES)

check = subprocess.run(["stet", "check", "src/main.stet"], cwd="app", capture_output=True, text=True)
report = check.stdout + check.stderr
errors = [line for line in report.splitlines() if ": error: " in line]
assert check.returncode != 0 and len(errors) == len(INDEXES), report
for error, index in zip(errors, INDEXES):
    assert error.startswith("src/desk.stet") and index in error, report
