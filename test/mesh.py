#!/usr/bin/env python3
"""Plans feeds whose taps send them back past themselves, on four lines that are linked at every
cabinet. There are too many routes to try, so the search has to give up, and soon."""
import tool

GAVE_UP = "the search for a route through its taps gave up, so check their order"
SIGNAL = "circuit S1 signal A1 B1 2 wires 100 ohm\n"
TIMEOUT = 30  # Each run takes 2 or 3 seconds. This allows for a machine that's slow and busy.


def layout(length):
    lines = ["spares 20% min 2", "kind signal", "kind power alone", "size 4C 4 cores 7.41 ohm/km"]
    lines += [f"cabinet {row}{at} 40 terminals" for row in "ABCD" for at in range(1, length + 1)]
    lines += [f"stretch {row}{at} {row}{at + 1} {200 + (start - 30 * at) % 400} m"
              for row, start in zip("ABCD", (350, 60, 170, 280)) for at in range(1, length)]
    lines += [f"stretch {row}{at} {other}{at} 20 m" for row, other in zip("ABC", "BCD") for at in range(1, length + 1)]
    return "\n".join(lines) + "\n"


def feed(length, ohms=9000):
    return f"circuit FEED power A1 A{length} 2 wires {ohms} ohm\ntap FEED A{length - 2}\ntap FEED A3\n"


def check_gives_up(design, added):
    """The feed is left out, and the other circuits get these additions."""
    outcome = tool.run(design, "--additions", timeout=TIMEOUT)
    assert outcome == (1, added, f"coreplan: not routed: FEED: {GAVE_UP}\n")


def main():
    added = "\ncable N1 4C 20 m A1:1-4 B1:1-4\nwire S1 1 N1:1\nwire S1 2 N1:2\n"
    check_gives_up(layout(50) + feed(50) + SIGNAL, added)
    check_gives_up(layout(500) + feed(500) + SIGNAL, added)

    # It's plain that no route meets this limit, so it's the search for a reason that gives up.
    check_gives_up(layout(50) + feed(50, ohms=1) + SIGNAL, added)

    # These make the planner try all of its sequences, and the feed is in each of them.
    others = "".join(f"circuit S{at} signal B{1 + at % 40} C{4 + at % 43} 1 wire 100 ohm\n" for at in range(60))
    added = tool.output(layout(50) + others, "--additions", timeout=TIMEOUT)
    check_gives_up(layout(50) + feed(50) + others, added)


main()
