#!/usr/bin/env python3
"""Runs the built desk at its limits: 5,000 marks, 10,000 stretches, 10,000 jobs and 50 callers."""
import os
import socket
import subprocess
import time
from concurrent.futures import ThreadPoolExecutor
from contextlib import contextmanager

PORT = int(os.environ["PORT"])


@contextmanager
def desk(name, map_lines):
    with open(f"{name}.map", "w") as file:
        file.write("\n".join(map_lines))
    options = ["--listen", f"127.0.0.1:{PORT}", "--map", f"{name}.map", "--data", name]
    server = subprocess.Popen([os.environ["PROGRAM"], *options], stdout=subprocess.PIPE)
    try:
        assert server.stdout.readline().startswith(b"listening on")
        yield server
    finally:
        server.kill()
        server.wait()


class Operator:
    def __init__(self):
        self.line = socket.create_connection(("127.0.0.1", PORT), timeout=120).makefile("rw")
        self.reply()

    def reply(self):
        lines = []
        while not lines or not lines[-1].startswith(("OK ", "ERR ")):
            lines.append(self.line.readline().rstrip("\n"))
            assert lines[-1], "the desk hung up"
        return lines

    def ask(self, request, expected="OK "):
        self.line.write(request + "\n")
        self.line.flush()
        lines = self.reply()
        assert lines[-1].startswith(expected), (request, lines[-1])
        return lines

    def timed(self, request, expected="OK "):
        start = time.monotonic()
        lines = self.ask(request, expected)
        print(f"{time.monotonic() - start:6.3f} s, {len(lines):5} lines: {request}", flush=True)
        return lines


def most_stretches():
    """50 operators fill the desk, and a kill loses none of it."""
    lines = []
    for road in range(50):
        lines += [f"road r{road}", "0 town town"]
        lines += [f"{km} property p{road}-{km}" for km in range(2, 200, 2)]

    def report(road):
        operator = Operator()
        operator.ask(f"road r{road}")
        for km in range(0, 198, 2):
            operator.ask(f"closed {km} to {km + 1} from town", "OK saved")
        operator.ask("light-only 197.5 to 198 from town", "OK saved")
        operator.ask("set hauler-only 197.8 to 198 from town", "OK saved")

    with desk("stretches", lines), ThreadPoolExecutor(50) as pool:
        list(pool.map(report, range(50)))

    with desk("stretches", lines) as server:
        operator = Operator()
        operator.timed("roads", "OK 50 roads")
        operator.timed("access", "OK 4950 of 4950 ")
        assert operator.timed("next")[0] == "repair 1: 98 properties in 98 days, 1 a day"
        damaged = operator.timed("road r0")
        operator.timed("open 0.2 to 0.3 from town", "ERR full")
        operator.timed("open all", "OK saved")

        # Another caller uses some of the room, and then gives it back.
        other = Operator()
        other.ask("road r1")
        other.ask("open 0.2 to 0.3 from town", "OK saved")
        opened = operator.ask("road r0")
        operator.timed("undo", "ERR full")
        assert operator.ask("road r0") == opened
        other.timed("undo", "OK undone for r1")
        operator.timed("undo", "OK undone for r0")
        assert operator.ask("road r0") == damaged
        server.terminate()
        assert server.wait(10) == 0


def most_choices():
    """Each of 1,000 closed roads leads to the same 3,000 properties, so each has to be weighed."""
    lines = ["road far", "0 place hub"] + [f"{i / 2} property p{i}" for i in range(1, 3000)]
    for road in range(1000):
        lines += [f"road r{road}", "0 town town", f"{2000 - road} place hub"]

    with desk("choices", lines), ThreadPoolExecutor(1) as pool:
        operator, other = Operator(), Operator()
        for road in [f"r{road}" for road in range(1000)] + ["far"]:
            operator.ask(f"road {road}")
            operator.ask("closed all", "OK saved")

        ranking = pool.submit(operator.timed, "next")
        other.timed("access", "OK 2999 of 2999 ")
        assert ranking.result()[:2] == [
            "repair 1: 2999 properties in 2500.5 days, 1.199 a day",
            "  fix far 0 to 1499.5 from hub (0 to 1499.5 from p2999)",
        ]


def most_needless_fixes():
    """1,000 closed roads lead to 600 loops, and no loop's closure has to be repaired."""
    lines, reports = [], []
    for loop in range(600):
        lines += [f"road m{loop}", "0 property hub", f"1 property b{loop}", f"2 property c{loop}"]
        lines += [f"road s{loop}", "0 property hub", f"1 property c{loop}"]
        reports += [f"road m{loop}", "hauler-only 0 to 1 from hub days 8", "closed 1 to 2 from hub"]
        reports += [f"road s{loop}", "light-only all days 7"]
    for road in range(1000):
        lines += [f"road r{road}", "0 town town", f"{2000 - road} property hub"]
        reports += [f"road r{road}", "closed all"]

    with desk("needless", lines):
        operator = Operator()
        for report in reports:
            operator.ask(report)

        ranking = operator.timed("next")
        assert ranking[0] == "repair 1: 1201 properties in 1001 days, 1.2 a day"
        assert [line.split()[1] for line in ranking if line.startswith("  fix ")] == ["r999"]


def longest_way_back():
    """1,250 fords are each best left to haulers, which are stopped 2,500 places nearer town."""
    lines = ["road main", "0 town town"] + [f"{i / 2} place s{i}" for i in range(1, 2500)]
    reports = ["road main", "light-only all days 1"]
    for road in range(1250):
        lines += [f"road r{road}", "0 place s2499", f"2 property p{road}"]
        reports += [f"road r{road}", "hauler-only 0 to 1 from s2499 days 40"]
        reports += ["closed 1 to 2 from s2499 days 5"]

    with desk("way-back", lines):
        operator = Operator()
        for report in reports:
            operator.ask(report)

        repairs = [line for line in operator.timed("next") if line.startswith("repair ")]
        assert repairs == ["repair 1: 1250 properties in 6251 days, 0.2 a day"] + [
            f"repair {rank}: 1 property in 6 days, 0.167 a day" for rank in range(2, 11)
        ]


def longest_readback():
    """One report or `undo` covers all 10,000 stretches, between marks with the longest names."""
    town, gate = "t" * 40, "g" * 40
    with desk("readback", ["road long", f"0 town {town}", f"2000 property {gate}"]):
        operator = Operator()
        operator.ask("road long")
        for i in range(5000):
            operator.ask(f"closed {i * 4 / 10} to {(i * 4 + 1) / 10} from {town}", "OK saved")

        words = [line.split()[0] for line in operator.timed("light-only all", "OK saved")]
        assert words == ["changed"] * 5000 + ["kept"] * 5000 + ["now"] * 10000 + ["OK"]
        assert operator.timed("next")[0] == "repair 1: 1 property in 500 days, 0.002 a day"
        assert len(operator.timed("take repair 1 for ann", "OK booked")) == 5000 + 2
        operator.timed("jobs", "OK 1 of 1 property stranded, 1 due")
        damaged = operator.ask("road long")
        operator.timed("repaired all", "OK saved")
        words = [line.split()[0] for line in operator.timed("undo", "OK undone")]
        assert words == ["changed"] * 10000 + ["now"] * 10000 + ["access", "OK"]
        assert operator.ask("road long") == damaged

        operator.ask("next")
        operator.ask("take repair 1 for ann", "OK booked")
        operator.timed("set hauler-only all", "OK saved")


def most_jobs():
    """50 operators book 10,000 jobs for one grader, so each has its own due day."""
    lines = []
    for road in range(50):
        lines += [f"road r{road}", "0 town town"]
        lines += [f"{km} property p{road}-{km}" for km in range(2, 200, 2)]

    def book(road):
        operator = Operator()
        operator.ask(f"road r{road}")
        operator.ask("closed all")
        for i in range(200):
            operator.ask(f"take {i * 9 / 10} to {(i + 1) * 9 / 10} from town for ann")

    with desk("jobs", lines), ThreadPoolExecutor(50) as pool:
        list(pool.map(book, range(50)))

    with desk("jobs", lines):
        operator = Operator()
        total = "OK 4950 of 4950 properties stranded, 4500 due"
        jobs = operator.timed("jobs", total)
        assert len(jobs) == 20000 + 4500 + 1
        assert jobs[19998] == "job 10000 for ann: 0.9 days left, due in 9000 days"
        assert any(line.endswith("-180: all vehicles in 9000 days") for line in jobs)
        ranking = operator.timed("next", total)
        assert sum(line.startswith("  also needs jobs due in ") for line in ranking) == 10

        operator.timed("take repair 1 for bob", "ERR full")
        operator.ask("road r0")
        operator.timed("take 180 to 181 from town for bob", "ERR full")
        operator.timed("open 0.1 to 0.2 from town", "ERR full")
        operator.timed("drop 1")
        operator.timed("take 180 to 181 from town for bob", "OK booked job 10001")
        assert sum(line.endswith(": done") for line in operator.timed("open all")) >= 200
        assert not any(line.startswith("job ") for line in operator.timed("undo", "OK undone"))


most_stretches()
most_choices()
most_needless_fixes()
longest_way_back()
longest_readback()
most_jobs()
