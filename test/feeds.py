#!/usr/bin/env python3
"""Plans feeds that are tapped all along a railway, and follows each wire through the schedules.
To try another scale: feeds.py CABINETS"""
import random
import re
import sys

import tool
from schedules import cabinet_of, follow, read_report, wire_ends

CABINETS = int(sys.argv[1]) if sys.argv[1:] else 200
SIZES = {f"{cores}C-{milliohms}": (cores, milliohms)
         for cores in (4, 7, 12, 19) for milliohms in (24500, 12100, 7410, 4610)}
TIMEOUT = CABINETS / 5
rng = random.Random(1)
lengths = [rng.randint(150, 900) for _ in range(CABINETS - 1)]


def layout():
    lines = ["spares 20% min 2", "kind signal", "kind power alone"]
    lines += [f"size {name} {cores} cores {milliohms / 1000} ohm/km" for name, (cores, milliohms) in SIZES.items()]
    lines += [f"cabinet L{at} 999 terminals" for at in range(CABINETS)]
    lines += [f"stretch L{at} L{at + 1} {metres} m" for at, metres in enumerate(lengths)]
    lines += [f"stretch L{at} L{at + 3} {sum(lengths[at:at + 3]) - 9} m" for at in range(0, CABINETS - 3, 7)]
    return "\n".join(lines) + "\n"


def feed(calls):
    """The limit in ohms at each call after the first. They can be met, but not all in thin cable."""
    return calls[0], {f"L{at}": 2 * sum(lengths[min(at, calls[0]):max(at, calls[0])]) * rng.randint(8, 20) // 1000 + 1
                      for at in calls[1:]}


def statements(name, start, limits):
    *taps, end = limits
    lines = [f"circuit {name} {'power' if name == 'PW' else 'signal'} L{start} {end} 2 wires {limits[end]} ohm"]
    return "\n".join(lines + [f"tap {name} {tap} {limits[tap]} ohm" for tap in taps]) + "\n"


def check_wire(report, start, limits, is_new):
    """It has equipment at each call in turn, within the limit there."""
    microohms, fed = 0, []
    for terminal in follow(report.rows, start):
        row, cabinet = report.rows[terminal], cabinet_of(terminal)
        size, metres = report.cables[row.cable]
        microohms += 2 * SIZES[size][1] * metres
        if row.has_equipment:
            fed.append(cabinet)
            assert microohms <= limits[cabinet] * 1_000_000, terminal
        assert ("tap" in row.work) == (is_new and is_tap(row)), terminal
    assert fed == list(limits), start


def is_tap(row):
    return row.has_equipment and row.jumper is not None


def check_plan(design, feeds, new):
    """Plans the design, and returns its report. Only the `new` feeds have taps to connect."""
    report = read_report(tool.output(design, timeout=TIMEOUT))
    ends = wire_ends(report.rows)
    for name, (start, limits) in feeds.items():
        for wire in (1, 2):
            check_wire(report, ends[name, wire, f"L{start}"], limits, is_new=name in new)
    return report


def main():
    feeds = {"PW": feed(range(CABINETS)), "BACK": feed(range(CABINETS - 1, -1, -1))}
    for number in range(CABINETS):
        first = rng.randrange(CABINETS - 15)
        calls = sorted(rng.sample(range(first, first + 15), rng.randint(2, 6)), reverse=rng.random() < 0.5)
        feeds[f"S{number}"] = feed(calls)
    design = layout() + "".join(statements(name, *rest) for name, rest in feeds.items())
    check_plan(design, feeds, new=feeds)

    design += tool.output(design, "--additions", timeout=TIMEOUT)
    assert tool.output(design, "--additions", timeout=TIMEOUT) == ""
    check_plan(design, feeds, new=[])

    design = re.sub(r"(?m)^tapped PW .*", r"\g<0> old", design.replace("\nwire PW ", "\nold PW "))
    rows = check_plan(design, feeds, new=["PW"]).rows
    old_taps = [row for row in rows.values() if row.old_wire and is_tap(row)]
    assert [row.work for row in old_taps] == [["disconnect"]] * (2 * (CABINETS - 2))


main()
