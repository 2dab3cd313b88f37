#!/usr/bin/env python3
"""Plans a long, busy line on which a tapped feed is left out. That should only cost a few seconds,
however many circuits it might have displaced."""
import os
import subprocess

CABINETS = 2000


def line(terminals):
    """`terminals` has the cabinets that don't have 400."""
    lines = ["spares 20%", "kind signal", "kind power alone"]
    lines += [f"size {cores}C {cores} cores 12.1 ohm/km" for cores in (4, 12, 48)]
    lines += [f"cabinet L{at} {terminals.get(at, 400)} terminals" for at in range(1, CABINETS + 1)]
    lines += [f"stretch L{at} L{at + 1} 400 m" for at in range(1, CABINETS)]
    return "\n".join(lines) + "\n"


def feed(taps_every=10):
    taps = "".join(f"tap F L{at}\n" for at in range(10, CABINETS - 9, taps_every))
    return f"circuit F power L1 L{CABINETS} 2 wires 20000 ohm\n{taps}"


def short_circuits():
    starts = [number % (CABINETS - 5) + 1 for number in range(1, 10 * CABINETS + 1)]
    return "".join(f"circuit S{number} signal L{at} L{at + 3} 2 wires 40 ohm\n" for number, at in enumerate(starts))


def additions(design):
    """Each run takes a few seconds. The limit allows for a machine that's slow and busy."""
    done = subprocess.run([os.environ["PROGRAM"], "--additions", "-"], input=design, capture_output=True,
                          text=True, timeout=40)
    return done.returncode, done.stdout, done.stderr


def main():
    site = line({CABINETS - 1: 12})
    others = f"circuit P power L{CABINETS - 2} L{CABINETS} 2 wires 40 ohm\n" + short_circuits()
    code, added, complaint = additions(site + feed() + others)
    reason = f"L{CABINETS - 1} has too few free terminals for the cable that it needs"
    assert (code, complaint) == (1, f"coreplan: not routed: F: {reason}\n")
    assert added.count("\nwire ") == 2 * others.count("circuit ")


main()
