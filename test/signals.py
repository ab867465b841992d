#!/usr/bin/env python3
# Sends real signals to the built program, $PROGRAM. It runs in an empty folder. This isn't a shell
# script because a shell can't tell ending by a signal from exiting with 130 or 143.
import os
import re
import signal
import subprocess
import time
from contextlib import contextmanager
from pathlib import Path
from signal import SIGINT, SIGTERM

COMMAND = [os.environ["PROGRAM"], "program.asm"]

# Each program prints first, to show that it's running.
START = "device console 1\nbuffer b 8\nfunc main\nstore1 [console], '>'\n"
ENDLESS = START + "top: store8 [b], 1\njmp top\n"
CHATTY = START + "top: store8 [b], 1\nstore1 [console], r1\nadd r1, r1, 1\njmp top\n"

# With --top 9999, the report on this is far more than a pipe holds.
MANY_PAIRS = START + "store8 [b], 1\n" * 9999


@contextmanager
def started(source, *options):
    Path("program.asm").write_text(source)
    with subprocess.Popen(
        [*COMMAND, *options],
        bufsize=0,
        stdout=subprocess.PIPE,
        stderr=subprocess.PIPE,
        preexec_fn=lambda: signal.signal(SIGINT, signal.SIG_DFL),  # We may have it ignored.
    ) as process:
        try:
            assert process.stdout.read(1) == b">"
            yield process
        finally:
            process.kill()


def output_with(*options):
    return subprocess.run([*COMMAND, *options], capture_output=True, timeout=60).stdout


# Reads the rest of the output, which has to be what --max-steps gives.
def expect_stopped_by(sent, process, *options):
    rest, errors = process.communicate(timeout=60)
    assert (process.returncode, errors) == (-sent, b""), (process.returncode, errors)
    steps = re.search(rb"\nStopped after ([\d,]+) instructions\.\n", rest)[1].replace(b",", b"")
    expected = output_with(*options, "--max-steps", steps)
    assert b">" + rest == expected, f"not as with --max-steps {steps}"
    return rest


def test_a_signal_stops_an_endless_run():
    for sent in SIGINT, SIGTERM:
        with started(ENDLESS) as process:
            process.send_signal(sent)
            expect_stopped_by(sent, process)


def test_a_signal_gives_the_grouped_report():
    with started(ENDLESS, "--by", "functions") as process:
        process.send_signal(SIGINT)
        report = expect_stopped_by(SIGINT, process, "--by", "functions")
        assert b" of the waste, from 1 pair\n" in report


def test_a_run_that_a_signal_stops_counts_no_unread_bytes():
    with started(ENDLESS, "--unread") as process:
        process.send_signal(SIGINT)
        report = expect_stopped_by(SIGINT, process, "--unread")
        assert b"(end of run)" not in report
        assert report.endswith(b"\nUnread bytes weren't counted, since the program didn't finish.\n")


# Each call in the tree at the end of this chain searches 60,000 others for recursion, so a million
# instructions take over a minute.
def test_a_signal_stops_slow_instructions_promptly():
    source = "device console 1\nfunc main\ncall f0\nret\n"
    source += "".join(f"func f{i}\ncall f{i + 1}\nret\n" for i in range(60_000))
    source += "func f60000\nstore1 [console], '>'\n"
    source += "idle: add r1, r1, 1\nblt r1, 500_000, idle\n"  # This gets the '>' written.
    source += "call g0\nret\n"
    source += "".join(f"func g{i}\ncall g{i + 1}\ncall g{i + 1}\nret\n" for i in range(40))
    with started(source + "func g40\nret\n") as process:
        time.sleep(0.5)
        process.send_signal(SIGINT)
        rest, _ = process.communicate(timeout=2)
        assert process.returncode == -SIGINT and rest.startswith(b"\n\nStopped after ")


def test_nothing_printed_is_lost_to_a_slow_reader():
    with started(CHATTY) as process:
        time.sleep(0.5)  # The pipe fills, so the signal comes in the middle of a write.
        process.send_signal(SIGINT)
        time.sleep(6)  # This is longer than Stet usually gives a program to clean up.
        expect_stopped_by(SIGINT, process)


def test_a_signal_during_the_report_leaves_it_whole():
    limit = b"wasted: the run passed its limit of 9,000 records; --max-records raises it\n"
    fault = b"wasted: fault at main:10004: division by zero\n"
    for last_lines, max_records, errors in [
        ("ret", "9999", b""),
        ("ret", "9000", limit),
        ("div r1, r1, 0\nret", "9999", fault),
    ]:
        options = "--top", "9999", "--max-records", max_records
        with started(MANY_PAIRS + last_lines, *options) as process:
            assert process.stdout.read(1) == b"\n"  # The run has ended.
            process.send_signal(SIGTERM)
            assert process.communicate(timeout=60) == (output_with(*options)[2:], errors)
            assert process.returncode == -SIGTERM


def test_a_second_ctrl_c_ends_a_report_that_nobody_reads():
    with started(MANY_PAIRS + "ret", "--top", "9999") as process:
        assert process.stdout.read(1) == b"\n"
        process.send_signal(SIGINT)
        time.sleep(1)
        assert process.poll() is None
        process.send_signal(SIGINT)
        assert process.wait(timeout=3) == -SIGINT


test_a_signal_stops_an_endless_run()
test_a_signal_gives_the_grouped_report()
test_a_run_that_a_signal_stops_counts_no_unread_bytes()
test_a_signal_stops_slow_instructions_promptly()
test_nothing_printed_is_lost_to_a_slow_reader()
test_a_signal_during_the_report_leaves_it_whole()
test_a_second_ctrl_c_ends_a_report_that_nobody_reads()
