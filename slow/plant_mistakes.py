#!/usr/bin/env python3
"""Plants each mistake in mistakes.txt in a copy of the project, and fails if it goes unnoticed.

Run it from the project's top. Given some words, it plants only the mistakes whose titles have one.
"""
import shutil
import subprocess
import sys
import tempfile
from concurrent.futures import ThreadPoolExecutor
from pathlib import Path

SOURCE = Path("site/src")


def read_mistakes():
    for block in Path("slow/mistakes.txt").read_text().split("\n\n"):
        lines = [line for line in block.splitlines() if not line.startswith("#")]
        if lines:
            title, place, right, wrong = lines
            file, check = place.split(" caught by ")
            yield title, SOURCE / file, right[2:], wrong[2:], check


def run_in_copy(check, changed_files):
    """Even a check with no mistake runs in a copy, since `stet prove` rewrites proofs/found."""
    command = ["prove"] if check == "prove" else ["test", str(SOURCE / check)]
    with tempfile.TemporaryDirectory() as folder:
        for name in subprocess.check_output(["git", "ls-files"], text=True).splitlines():
            # Git still lists a file that an earlier proof has deleted.
            if Path(name).exists():
                Path(folder, name).parent.mkdir(parents=True, exist_ok=True)
                shutil.copy(name, Path(folder, name))
        for file, code in changed_files.items():
            Path(folder, file).write_text(code)
        ran = subprocess.run(["stet", *command], cwd=folder, capture_output=True, text=True)

    return ran.returncode, ran.stdout + ran.stderr


def is_caught(check, exit_code, report):
    # Other exit codes, such as for code that doesn't compile, show nothing about the check.
    if check == "prove":
        return exit_code in (3, 7)
    return exit_code == 1 and ": failed: " in report


def plant(mistake):
    title, file, right, wrong, check = mistake
    code = file.read_text()
    if code.count(right) != 1:
        return f"STALE   {title}: {file} has that text {code.count(right)} times"

    exit_code, report = run_in_copy(check, {file: code.replace(right, wrong)})
    caught = is_caught(check, exit_code, report)
    verdict = report.strip().splitlines()[-1]
    return f"{'caught' if caught else 'MISSED'}  {title}\n        {verdict}"


words = sys.argv[1:]
chosen = [found for found in read_mistakes() if not words or any(word in found[0] for word in words)]

# A check that already fails would seem to catch everything.
for check in sorted({found[-1] for found in chosen}):
    exit_code, _ = run_in_copy(check, {})
    if exit_code != 0:
        sys.exit(f"{check} fails with no mistake planted.")

failures = 0
with ThreadPoolExecutor(3) as pool:
    for outcome in pool.map(plant, chosen):
        print(outcome, flush=True)
        failures += not outcome.startswith("caught")

print(f"{len(chosen) - failures} of {len(chosen)} were caught.")
sys.exit(1 if failures or not chosen else 0)
