#!/usr/bin/env python3
"""Plans feeds that are tapped all along a railway, and follows each wire through the schedules.
To try another scale: feeds.py CABINETS"""
import os
import random
import re
import subprocess
import sys

CABINETS = int(sys.argv[1]) if sys.argv[1:] else 200
SIZES = {f"{cores}C-{milliohms}": (cores, milliohms)
         for cores in (4, 7, 12, 19) for milliohms in (24500, 12100, 7410, 4610)}
rng = random.Random(1)
lengths = [rng.randint(150, 900) for _ in range(CABINETS - 1)]


def layout():
    lines = ["spares 20% min 2", "kind signal", "kind power alone"]
    lines += [f"size {name} {cores} cores {milliohms / 1000} ohm/km" for name, (cores, milliohms) in SIZES.items()]
    lines += [f"cabinet L{at} 999 terminals" for at in range(CABINETS)]
    lines += [f"stretch L{at} L{at + 1} {metres} m" for at, metres in enumerate(lengths)]
    lines += [f"stretch L{at} L{at + 3} {sum(lengths[at:at + 3]) - 9} m" for at in range(0, CABINETS - 3, 7)]
    return "\n".join(lines) + "\n"


def feed(calls):
    """The limit in ohms at each call after the first. They can be met, but not all in thin cable."""
    return calls[0], {f"L{at}": 2 * sum(lengths[min(at, calls[0]):max(at, calls[0])]) * rng.randint(8, 20) // 1000 + 1
                      for at in calls[1:]}


def statements(name, start, limits):
    *taps, end = limits
    lines = [f"circuit {name} {'power' if name == 'PW' else 'signal'} L{start} {end} 2 wires {limits[end]} ohm"]
    return "\n".join(lines + [f"tap {name} {tap} {limits[tap]} ohm" for tap in taps]) + "\n"


def run(design, *options):
    command = [os.environ["PROGRAM"], *options, "-"]
    return subprocess.run(command, input=design, stdout=subprocess.PIPE, text=True, check=True,
                          timeout=CABINETS / 5).stdout


def check(report, feeds, new):
    """Each wire has equipment at its start, and then at each call in turn, within the limit there."""
    microohms = {cable: SIZES[size][1] * int(metres)
                 for cable, size, metres in re.findall(r"(?m)^(N\d+) +(\S+) +\S+ +\S+ +(\d+) m", report)}
    rows = {}
    for cabinet, sheet in re.findall(r"(?s)CABINET (\S+):(.*?)(?:\n\n|$)", report):
        for terminal, *cells in re.findall(r"(?m)^ *(\d+) +(\S+):\d+ +(\S+) +(\S+) +(\d) +(.*)", sheet):
            rows[f"{cabinet}:{terminal}"] = cells
    starts = {(terminal.split(":")[0], row[2], row[3]): terminal for terminal, row in rows.items()}
    for name, (start, limits) in feeds.items():
        for wire in "12":
            near, so_far, fed = starts[f"L{start}", name, wire], 0, []
            while near:
                cable, far, *label, link = rows[near]
                assert label == rows[far][2:4] == [name, wire] and ("equipment" in link) == (so_far == 0), near
                so_far += 2 * microohms[cable]
                cabinet, link = far.split(":")[0], rows[far][4]
                if "equipment" in link:
                    fed.append(cabinet)
                    assert so_far <= limits[cabinet] * 1_000_000, far
                assert link.endswith("tap") == (name in new and "equipment, " in link), far
                jumper = re.search(r"jumper to (\d+)", link)
                near = jumper and f"{cabinet}:{jumper[1]}"
            assert fed == list(limits), name


def main():
    feeds = {"PW": feed(range(CABINETS)), "BACK": feed(range(CABINETS - 1, -1, -1))}
    for number in range(CABINETS):
        first = rng.randrange(CABINETS - 15)
        calls = sorted(rng.sample(range(first, first + 15), rng.randint(2, 6)), reverse=rng.random() < 0.5)
        feeds[f"S{number}"] = feed(calls)
    design = layout() + "".join(statements(name, *rest) for name, rest in feeds.items())
    check(run(design), feeds, new=feeds)

    design += run(design, "--additions")
    assert run(design, "--additions") == ""
    check(run(design), feeds, new=[])

    design = re.sub(r"(?m)^tapped PW .*", r"\g<0> old", design.replace("\nwire PW ", "\nold PW "))
    report = run(design)
    check(report, feeds, new=["PW"])
    assert len(re.findall(r"old \d +equipment, jumper to \d+ +disconnect\n", report)) == 2 * (CABINETS - 2)


main()
