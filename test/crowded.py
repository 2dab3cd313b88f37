#!/usr/bin/env python3
"""Plans long, busy lines on which a tapped feed is left out. That should only cost a few seconds,
however many circuits it might have displaced."""
import tool

CABINETS = 2000
SIDE_CIRCUITS = 4000
TIMEOUT = 40  # Each run takes a few seconds. This allows for a machine that's slow and busy.


def line(terminals):
    """`terminals` has the cabinets that don't have 400."""
    lines = ["spares 20%", "kind signal", "kind power alone"]
    lines += [f"size {cores}C {cores} cores 12.1 ohm/km" for cores in (4, 12, 48)]
    lines += [f"cabinet L{at} {terminals.get(at, 400)} terminals" for at in range(1, CABINETS + 1)]
    lines += [f"stretch L{at} L{at + 1} 400 m" for at in range(1, CABINETS)]
    return "\n".join(lines) + "\n"


def feed(taps_every=10):
    taps = "".join(f"tap F L{at}\n" for at in range(10, CABINETS - 9, taps_every))
    return f"circuit F power L1 L{CABINETS} 2 wires 20000 ohm\n{taps}"


def short_circuits():
    starts = [number % (CABINETS - 6) + 2 for number in range(1, 10 * CABINETS + 1)]
    return "".join(f"circuit S{number} signal L{at} L{at + 3} 2 wires 40 ohm\n" for number, at in enumerate(starts))


def short_of_terminals(cabinet):
    return f"F: L{cabinet} has too few free terminals for the cable that it needs"


def rival(kind="power"):
    return f"circuit P {kind} L{CABINETS - 2} L{CABINETS} 2 wires 40 ohm\n"


def crowded_cabinet(taps_every):
    return line({CABINETS - 1: 12}) + feed(taps_every) + rival(), short_of_terminals(CABINETS - 1)


def crowded_tap():
    """But for its tap there, the feed could go round the crowded cabinet."""
    bypass = f"stretch L{CABINETS - 2} L{CABINETS} 900 m\n"
    taps = f"tap F L{CABINETS - 1}\n", f"tap P L{CABINETS - 1}\n"
    return line({CABINETS - 1: 12}) + bypass + feed() + taps[0] + rival() + taps[1], short_of_terminals(CABINETS - 1)


def thick_cable_taken():
    """The feed can get everywhere, but it only meets its limit in the cable that P needs too."""
    cable = "size thick 4 cores 1 ohm/km obsolete\nkind pump alone\ncabinet END 40 terminals\n"
    cable += f"cable T thick 9000 m L{CABINETS}:1-4 END:1-4\n"
    tight = feed().replace(f"L{CABINETS} 2 wires 20000", "END 2 wires 19400")
    reason = "F: its best route is at least 19568.120 ohm, and its limit is 19400.000 ohm"
    return line({}) + cable + tight + f"circuit P pump L{CABINETS} END 2 wires 20 ohm\n", reason


def side_room(cables, kind):
    """Thousands of circuits go from the crowded cabinet to a room beside it, in existing cables."""
    cores = 4 * SIDE_CIRCUITS // cables
    text = f"size side {cores} cores 12.1 ohm/km obsolete\ncabinet R {4 * SIDE_CIRCUITS + 8} terminals\n"
    for number in range(cables):
        terminals = f"{9 + number * cores}-{8 + (number + 1) * cores}"
        text += f"cable R{number} side 10 m R:{terminals} L{CABINETS - 1}:{terminals}\n"
    return text + "".join(f"circuit Q{number} {kind} L{CABINETS - 1} R 2 wires 1 ohm\n"
                          for number in range(SIDE_CIRCUITS))


def many_rivals():
    """Each of the side room's circuits would leave a cable free, though not one that's of any use."""
    site = line({CABINETS - 1: 4 * SIDE_CIRCUITS + 12})
    return site + feed() + rival() + side_room(SIDE_CIRCUITS, "power"), short_of_terminals(CABINETS - 1)


def place_won_back():
    """The feed and P want the last cores of one cable. The best attempt, which is the one that fits
    TIGHT, gives them to P. The feed is listed first, so it has to find P among all of the others."""
    last = CABINETS - 1
    text = line({last: 4 * SIDE_CIRCUITS + 12}) + "kind lamp\n"
    text += "".join(f"cable E{at} 4C 400 m L{at}:1-4 L{at + 1}:5-8\n" for at in range(1, CABINETS))
    text += f"circuit W lamp L1 L{CABINETS} 1 wire 20000 ohm\n"
    text += "wire W 1 " + " ".join(f"E{at}:1" for at in range(1, CABINETS)) + "\n"
    text += feed().replace("power", "lamp") + rival("lamp") + side_room(10, "signal")
    text += "cabinet X 8 terminals\ncabinet Y 8 terminals\n"
    text += "cable NEAR 4C 100 m X:1-4 Y:1-4\ncable FAR 4C 400 m X:5-8 Y:5-8\n"
    text += "circuit EASY signal X Y 2 wires 40 ohm\ncircuit TIGHT signal X Y 2 wires 3 ohm\n"
    return text, short_of_terminals(last).replace("F:", "P:")


def main():
    for design, left_out in (crowded_cabinet(taps_every=10), crowded_cabinet(taps_every=1), crowded_tap(),
                             thick_cable_taken(), many_rivals(), place_won_back()):
        design += short_circuits()
        code, added, complaint = tool.run(design, "--additions", timeout=TIMEOUT)
        assert (code, complaint) == (1, f"coreplan: not routed: {left_out}\n"), complaint
        assert added.count("\nwire S") == 2 * 10 * CABINETS


main()
