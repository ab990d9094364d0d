"""Runs the built program, $PROGRAM, and reads its report and its log."""
import collections
import json
import os
import re
import signal
import subprocess

SIGNALS = [signal.SIGINT, signal.SIGTERM, signal.SIGHUP]

# The program would inherit it, if a script were started with one of them ignored.
for each in SIGNALS:
    signal.signal(each, signal.SIG_DFL)

Reached = collections.namedtuple("Reached", "name needs battery way")
Missing = collections.namedtuple("Missing", "name last_heard")
Sent = collections.namedtuple("Sent", "slot speaker action hearers")


class Report:
    """What the program printed: the lines of its heading, and the rows of its two tables."""

    def __init__(self, text):
        self.heading, *tables = [part.splitlines() for part in text.split("\n\n")]
        rows = {table[0].split("  ")[0]: [re.split("  +", row) for row in table[1:]] for table in tables}
        self.reached = [Reached(*row) for row in rows.pop("REACHED", [])]
        self.missing = [Missing(*row) for row in rows.pop("NOT REACHED", [])]
        assert not rows, f"the report has other tables: {list(rows)}"

        totals = re.search(r"^Reached ([\d,]+) of .* in ([\d,]+) rounds?,", text, re.MULTILINE)
        assert totals, f"this isn't a report: {text[:200]!r}"
        assert totals[1] == f"{len(self.reached):,}", f"the table doesn't agree with {totals[0]!r}"
        self.rounds = int(totals[2].replace(",", ""))
        self.was_interrupted = self.heading[2:3] == ["The roll call was interrupted."]

    def lists_once(self, field):
        """Whether it has each of the field's shelters once, and no others."""
        listed = [row.name for row in self.reached + self.missing]
        return sorted(listed) == sorted(shelter["name"] for shelter in field["shelters"])


class Run(collections.namedtuple("Run", "exit_code stdout stderr")):
    def report(self):
        assert self.stdout, f"there's no report, and the exit code is {self.exit_code}: {self.stderr[-200:]}"
        return Report(self.stdout)

    def log(self):
        lines = re.findall(r"^slot (\d+): (\S+) (.*?); heard by (.*)$", self.stderr, re.MULTILINE)
        assert len(lines) == self.stderr.count("\n"), "standard error has more than the log"
        return [Sent(*line) for line in lines]


def start(field, *options, **pipe_options):
    """Starts a roll call. The field is the path of a file, or else is written to standard input."""
    is_path = isinstance(field, str)
    command = [os.environ["PROGRAM"], field if is_path else "-", "Boil all water.", *map(str, options)]
    pipe = subprocess.PIPE
    process = subprocess.Popen(command, stdin=pipe, stdout=pipe, stderr=pipe, text=True, **pipe_options)
    with process.stdin:
        process.stdin.write("" if is_path else json.dumps(field))
    process.stdin = None  # Otherwise `communicate` would try to flush it.
    return process


def finish(process, timeout=60):
    with process:
        try:
            stdout, stderr = process.communicate(timeout=timeout)
        finally:
            process.kill()
    return Run(process.returncode, stdout, stderr)


def call_roll(field, *options, timeout=60):
    return finish(start(field, *options), timeout)
