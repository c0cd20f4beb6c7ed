#!/usr/bin/env python3
"""Runs the built program against real helpers that misbehave. The function is always y = x."""
import os
import select
import signal
import subprocess
import time
from pathlib import Path

EXACT = 'while read -r tag x digits; do echo "$tag $x $x"; done'
ONE_RIGHT = "1 input: 1 right, 0 wrong, 0 undecided, 0 unchecked\n"


def start(calculator, count, *options, first=1, reference=EXACT, stdout=subprocess.PIPE,
          stderr=subprocess.DEVNULL, ignored=None):
    Path("reference.sh").write_text(reference)
    Path("calculator.sh").write_text(calculator)
    Path("inputs").write_text("\n".join(map(str, range(first, first + count))))
    command = [os.environ["PROGRAM"], "-c", "sh calculator.sh", "-r", "sh reference.sh", "inputs"]
    return subprocess.Popen(
        [*command, *options], stdout=stdout, stderr=stderr, text=True,
        preexec_fn=lambda: restore_signals(ignored))


def restore_signals(ignored):
    """A background job, or one under nohup, starts with these ignored."""
    for sign in [signal.SIGINT, signal.SIGHUP]:
        signal.signal(sign, signal.SIG_IGN if sign == ignored else signal.SIG_DFL)


def expect(process, code, report):
    output, _ = process.communicate(timeout=120)
    assert (process.returncode, output) == (code, report), (process.returncode, output)


def all_right(count):
    return f"{count:,} inputs: {count:,} right, 0 wrong, 0 undecided, 0 unchecked\n"


def wait_until(condition):
    deadline = time.monotonic() + 30
    while not condition():
        assert time.monotonic() < deadline, "gave up waiting"
        time.sleep(0.02)


def each_fault_lands_on_its_own_input():
    calculator = """while read -r tag x; do case $x in
        2) printf '%s 1' "$tag"; kill -KILL $$;;
        4) sleep 100;;
        6) echo "0 $x";;
        8) echo "$tag nan";;
        10) cat /dev/zero;;
        12) trap 'echo "$tag 11.9"' TERM; sleep 100;;
        *) echo "$tag $x";;
    esac; done"""
    expect(start(calculator, 20, "--timeout", "3s"), 3, """\
20 inputs: 14 right, 0 wrong, 0 undecided, 6 unchecked

Unchecked
input  reason
2      the calculator was killed by signal 9
4      the calculator didn't reply within 3s
6      the calculator didn't begin its reply with the question's tag: "0 6"
8      the calculator sent an unreadable reply: "nan"
10     the calculator sent a line of over 65,536 bytes
12     the calculator didn't reply within 3s
""")


def a_calculator_that_keeps_failing_does_not_pass():
    calculator = """read -r tag x; echo "$tag $x"
        while read -r tag x; do echo "$tag nan"; done"""
    expect(start(calculator, 3, "-j", "1"), 3,
           all_right(3) + "The calculator also failed 2 times, and was replaced.\n")


def a_failure_counts_unless_a_fresh_copy_repeats_it():
    calculator = """used=no
        while read -r tag x; do
            case $x in
                2) [ $used = yes ] && exit 7; echo "$tag 2.000000003";;
                3) exit 9;;
                *) echo "$tag $x";;
            esac
            used=yes
        done"""
    expect(start(calculator, 3, "-j", "1"), 1, """\
3 inputs: 1 right, 1 wrong, 0 undecided, 1 unchecked
The calculator also failed 1 time, and was replaced.

Wrong, by units in the last place (the worst 1 of 1)
units  input  shown        correct
    3  2      2.000000003  2.000000000

Unchecked
input  reason
3      the calculator exited with code 9
""")


def a_crash_by_a_signal_counts(name):
    failed = "The calculator also failed 1 time, and was replaced.\n"
    answer = 'ulimit -c 0; read -r tag x; echo "$tag $x"'
    expect(start(f"{answer}; read -r tag x && kill -{name} $$", 2, "-j", "1"), 3,
           all_right(2) + failed)

    number = getattr(signal, f"SIG{name}").value
    expect(end_between_questions(f"kill -{name} $$"), 3,
           f"lastdigit: between questions, the calculator was killed by signal {number}\n"
           + ONE_RIGHT + failed)


def a_crash_is_reported_beside_a_wrong_zero():
    calculator = 'read -r tag x; echo "$tag 0"; read -r tag x && kill -KILL $$'
    expect(start(calculator, 2, "-j", "1", first=0), 1, """\
2 inputs: 1 right, 1 wrong, 0 undecided, 0 unchecked
The calculator also failed 1 time, and was replaced.

Wrong, by units in the last place (the worst 1 of 1)
     units  input  shown        correct
1000000000  1      0.000000000  1.000000000
""")


def half_a_line_and_a_clean_exit_do_not_count():
    calculator = 'read -r tag x; echo "$tag $x"; read -r tag x; printf "$tag 9"'
    expect(start(calculator, 2, "-j", "1"), 0, all_right(2))
    expect(end_between_questions("printf 9"), 0,
           "lastdigit: between questions, the calculator exited with code 0\n" + ONE_RIGHT)


def end_between_questions(ending):
    """The calculator ends once the reference has been asked, which replies after it's gone."""
    Path("bounding").unlink(missing_ok=True)
    calculator = f"""ulimit -c 0; echo $$ > pid; read -r tag x; echo "$tag $x"
        until [ -e bounding ]; do sleep 0.02; done
        {ending}"""
    reference = """read -r tag x digits; touch bounding
        while [ -e /proc/$(cat pid) ]; do sleep 0.02; done
        sleep 1; echo "$tag $x $x"; exec cat"""
    return start(calculator, 1, reference=reference, stderr=subprocess.STDOUT)


def clean_exits_and_the_references_failures_do_not_count():
    calculator = 'read -r tag x; echo "$tag $x"'
    reference = 'read -r tag x digits; echo "$tag $x $x"; read -r tag x digits; exit 7'
    expect(start(calculator, 3, "-j", "1", reference=reference), 0, all_right(3))


def a_crash_after_the_input_closes_does_not_count():
    expect(start("cat; kill -KILL $$", 2, "-j", "1"), 0, all_right(2))


def unruly_helpers_lose_no_reply():
    for misdeed, is_failure in [
            ('echo "$tag 0"', True), ("exit 0", False), ("exec <&-", False), ("printf 7", True)]:
        calculator = f"""while read -r tag x; do
            echo "$tag $x"
            if [ $((x % 7)) = 0 ]; then {misdeed}; fi
        done"""
        process = start(calculator, 300, stderr=subprocess.PIPE)
        output, warnings = process.communicate(timeout=120)
        expected = (0, all_right(300))
        if is_failure:
            # There are 42 misdeeds, but each of the 4 copies may end the run with one unnoticed.
            count = warnings.count("lastdigit: ")
            assert 38 <= count <= 42, warnings
            line = f"The calculator also failed {count} times, and was replaced.\n"
            expected = (3, all_right(300) + line)
        assert (process.returncode, output) == expected, (misdeed, process.returncode, output)


def no_process_outlives_the_run(sign):
    pids = Path("pids")
    pids.write_text("")
    calculator = f"""trap '' TERM INT HUP
        setsid sleep 100 &
        echo $$ $! >> pids
        {"sleep 100" if sign else ""}
        while read -r tag x; do echo "$tag $x"; done
        sleep 100"""
    process = start(calculator, 2, "--timeout", "100s")
    wait_until(lambda: len(pids.read_text().split()) == 4)
    if sign:
        process.send_signal(sign)
        report = all_right(0) + "\nStopped early, with 2 more inputs under way.\n"
        expect(process, -sign, "" if sign == signal.SIGKILL else report)
    else:
        expect(process, 0, all_right(2))
    wait_until(lambda: not any(Path("/proc", pid).exists() for pid in pids.read_text().split()))


def signals_do_not_cut_off_a_report_that_is_read_slowly(sign):
    reference = 'while read -r tag x digits; do echo "$tag error"; done'
    process = start("exec cat", 30_000, reference=reference)
    select.select([process.stdout], [], [], 120)  # The report has begun, and overfills the pipe.
    for _ in range(2):
        process.send_signal(sign)
        time.sleep(0.3)
    assert process.poll() is None
    output, _ = process.communicate(timeout=120)
    assert (process.returncode, output.count("a number\n")) == (-sign, 30_000), output[-200:]


def a_signal_that_was_ignored_at_the_start_stays_ignored(sign):
    Path("started").unlink(missing_ok=True)
    process = start("touch started; sleep 0.5; exec cat", 1, ignored=sign)
    wait_until(Path("started").exists)
    process.send_signal(sign)
    expect(process, 0, ONE_RIGHT)


def a_suspended_run_blames_no_helper():
    calculator = """read -r tag x; touch asked
        until [ -e suspended ]; do sleep 0.02; done
        echo "$tag $x"; touch replied; exec cat"""
    process = start(calculator, 2, "-j", "1", "--timeout", "3s", stderr=subprocess.STDOUT)
    wait_until(Path("asked").exists)
    process.send_signal(signal.SIGSTOP)
    Path("suspended").touch()
    wait_until(Path("replied").exists)
    time.sleep(3)
    process.send_signal(signal.SIGCONT)
    expect(process, 0, all_right(2))


def busy_runs_that_are_suspended_blame_no_helper():
    """Each run stops at another point in its work."""
    processes = []
    for run in range(12):
        process = subprocess.Popen(
            [os.environ["PROGRAM"], "-c", f"sh -c 'touch busy{run}; exec cat'",
             "-r", f"sh -c '{EXACT}'", *"--from 1 --to 9 -n 5000 --timeout 3s".split()],
            stdout=subprocess.PIPE, stderr=subprocess.STDOUT, text=True)
        wait_until(Path(f"busy{run}").exists)
        process.send_signal(signal.SIGSTOP)
        processes.append(process)
    time.sleep(3.5)
    for process in processes:
        process.send_signal(signal.SIGCONT)
    for process in processes:
        expect(process, 0, all_right(5000))


def a_busy_copy_does_not_extend_anothers_time_limit():
    calculator = """while read -r tag x; do
        case $x in 1) sleep 4;; *) sleep 2;; esac
        echo "$tag $x"
    done"""
    expect(start(calculator, 3, "-j", "2", "--timeout", "3s"), 3, """\
3 inputs: 2 right, 0 wrong, 0 undecided, 1 unchecked

Unchecked
input  reason
1      the calculator didn't reply within 3s
""")


def the_most_copies_share_a_long_run():
    expect(start("exec cat", 50_000, "-j", "128", "--timeout", "60s"), 0, all_right(50_000))


def a_long_search_spends_its_whole_range():
    options = "--digits 4 --from 1 --to 9.999 -n 20000".split()
    expect(start("exec cat", 0, *options), 0, all_right(9000))


def a_long_report_lists_every_open_case():
    reference = """while read -r tag x digits; do
        if [ $((x % 2)) = 0 ]; then echo "$tag error"; else echo "$tag 0 $x"; fi
    done"""
    process = start("exec cat", 140_000, "--max-digits", "10", reference=reference)
    output, _ = process.communicate(timeout=120)
    _, undecided, unchecked = (
        [int(row.split()[0]) for row in section.splitlines()[2:]]
        for section in output.split("\n\n"))
    assert process.returncode == 3
    assert undecided == list(range(1, 140_001, 2))
    assert unchecked == list(range(2, 140_001, 2))


def a_helper_may_write_to_standard_error():
    process = start("echo warming up >&2; exec cat", 2, "-j", "1", stderr=subprocess.STDOUT)
    expect(process, 0, "warming up\n" + all_right(2))


def a_lost_report_is_a_failure():
    with open("/dev/full", "w") as full:
        expect(start("exec cat", 2, stdout=full), 2, None)


each_fault_lands_on_its_own_input()
a_calculator_that_keeps_failing_does_not_pass()
a_failure_counts_unless_a_fresh_copy_repeats_it()
for name in ["SEGV", "TERM", "KILL"]:
    a_crash_by_a_signal_counts(name)
a_crash_is_reported_beside_a_wrong_zero()
half_a_line_and_a_clean_exit_do_not_count()
clean_exits_and_the_references_failures_do_not_count()
a_crash_after_the_input_closes_does_not_count()
unruly_helpers_lose_no_reply()
for ending in [None, signal.SIGINT, signal.SIGTERM, signal.SIGHUP, signal.SIGKILL]:
    no_process_outlives_the_run(ending)
for ending in [signal.SIGINT, signal.SIGTERM, signal.SIGHUP]:
    signals_do_not_cut_off_a_report_that_is_read_slowly(ending)
for ending in [signal.SIGINT, signal.SIGHUP]:
    a_signal_that_was_ignored_at_the_start_stays_ignored(ending)
a_suspended_run_blames_no_helper()
busy_runs_that_are_suspended_blame_no_helper()
a_busy_copy_does_not_extend_anothers_time_limit()
the_most_copies_share_a_long_run()
a_long_search_spends_its_whole_range()
a_long_report_lists_every_open_case()
a_helper_may_write_to_standard_error()
a_lost_report_is_a_failure()
