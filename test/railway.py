#!/usr/bin/env python3
"""Plans a long railway in two stages, and then moves some circuits off faulty cores. It checks the
rules as a tester on site would: by following each wire through the printed schedules.
To try another scale: railway.py CABINETS CIRCUITS REACH"""
import collections
import random
import re
import sys

import tool
from schedules import cabinet_of, follow, read_report, wire_ends

CABINETS, CIRCUITS, REACH = map(int, sys.argv[1:] or (200, 3000, 12))
TERMINALS = 5000
SIZES = {f"{cores}C-{ohms}": (cores, False, ohms)
         for cores in (4, 7, 12, 19, 37, 48) for ohms in (24500, 12100, 7410)}
SIZES |= {f"{pairs}P": (2 * pairs, True, 27500) for pairs in (2, 5, 10, 30)}
KINDS = ["signal"] * 12 + ["points"] * 6 + ["lamp"] * 4 + ["track"] * 7 + ["power"]
MAY_SHARE = [{"signal", "points"}, {"signal", "lamp"}, {"track"}, {"power"}]
# The metres and the copper that each stage orders today. Lower them when the planner improves.
BEST_SO_FAR = {"A": (576_434, 26_608_407), "B": (516_058, 23_475_852)}

Circuit = collections.namedtuple("Circuit", "kind start end wires limit")
rng = random.Random(1)
lengths = [rng.randint(150, 900) for _ in range(CABINETS - 1)]


def layout():
    lines = ["spares 20% min 2", "kind signal", "kind points", "kind lamp", "kind track twisted",
             "kind power alone", "share signal points", "share signal lamp"]
    for name, (cores, is_paired, milliohms) in SIZES.items():
        count = f"{cores // 2} pairs" if is_paired else f"{cores} cores"
        lines.append(f"size {name} {count} {milliohms / 1000} ohm/km")
    lines += [f"cabinet L{at} {TERMINALS} terminals" for at in range(CABINETS)]
    lines += [f"stretch L{at} L{at + 1} {metres} m" for at, metres in enumerate(lengths)]
    lines += [f"stretch L{at} L{at + 3} {sum(lengths[at:at + 3])} m" for at in range(0, CABINETS - 3, 7)]
    return "\n".join(lines) + "\n"


def new_circuit():
    """Its limit can always be met, but often only with some thicker cable."""
    first = rng.randrange(CABINETS - 1)
    last = min(first + rng.randint(1, REACH), CABINETS - 1)
    kind, wires = rng.choice(KINDS), rng.choice([1, 2, 2, 2, 3, 4])
    ohms_per_km = rng.randint(28 if kind == "track" else 8, 40)
    limit = sum(lengths[first:last]) * min(wires, 2) * ohms_per_km // 1000 + 1
    return Circuit(kind, *rng.sample([f"L{first}", f"L{last}"], 2), wires, limit)


def trace(rows, terminal, end):
    """Returns the cores of a wire, which has to lead to the cabinet `end`."""
    arrivals = follow(rows, terminal)
    assert cabinet_of(arrivals[-1]) == end, terminal
    return [(rows[arrival].cable, rows[arrival].core) for arrival in arrivals]


def check_circuits(circuits, cables, rows):
    ends = wire_ends(rows)
    traced = 0
    for name, circuit in circuits.items():
        wires = [trace(rows, ends[name, wire + 1, circuit.start], circuit.end) for wire in range(circuit.wires)]
        traced += 2 * sum(map(len, wires))
        microohms = 0
        for cores in zip(*wires, strict=True):
            (cable,) = {cable for cable, _ in cores}
            size, metres = cables[cable]
            _, is_paired, milliohms = SIZES[size]
            microohms += metres * milliohms * min(circuit.wires, 2)
            assert is_paired or circuit.kind != "track", name
            for (_, out), (_, back) in zip(cores[::2], cores[1::2]):
                assert not is_paired or (out % 2 == 1 and back == out + 1), name
        assert microohms <= circuit.limit * 1_000_000, name
    assert traced == sum(1 for row in rows.values() if row.wire), "a terminal is on no circuit's path"


def check_cables(circuits, cables, rows):
    labels = collections.defaultdict(dict)
    for terminal, row in rows.items():
        assert 1 <= int(terminal.split(":")[1]) <= TERMINALS, terminal
        labels[row.cable][row.core] = row.circuit
    for cable, (size, _) in cables.items():
        cores = list(labels[cable].values())
        assert len(cores) == SIZES[size][0], cable
        assert cores.count("(spare)") >= 2 and cores.count("(spare)") * 5 >= len(cores), cable
        kinds = [circuits[name].kind for name in set(cores) if name in circuits]
        assert kinds and any(set(kinds) <= allowed for allowed in MAY_SHARE), cable
        assert kinds.count("power") <= 1, cable


def check_order(stage, order):
    length = sum(metres for _, metres in order.values())
    copper = sum(metres * SIZES[size][0] * 17_241 // SIZES[size][2] for size, metres in order.values())
    print(f"stage {stage}: {len(order)} new cables, {length} m, {copper} cm3 of copper")
    if not sys.argv[1:]:
        assert (length, copper) <= BEST_SO_FAR[stage], "the plan orders more than it used to"


def check_moving(design, circuits, old_rows):
    """A core fails under every tenth circuit, and they're all moved at once."""
    moved = set(list(circuits)[::10])
    design = re.sub(r"(?m)^wire (\S+)", lambda line: f"old {line[1]}" if line[1] in moved else line[0], design)
    for cable, core in re.findall(r"(?m)^old \S+ 1 (\S+):(\d+)", design):
        design += f"faulty {cable} {core}\n"
    cables, order, rows = read_report(tool.output(design))
    check_circuits(circuits, cables, rows)
    check_cables(circuits, cables, rows)
    for terminal, row in rows.items():
        was = old_rows.get(terminal)
        if was and was.circuit in moved:
            assert row == was._replace(wire=None, old_wire=was.wire, work=["disconnect"]), terminal
        elif was and was.wire:
            assert row == was._replace(work=[]), terminal
        else:
            assert row.work == ["terminate"] * (row.cable in order) + ["connect"] * (row.circuit in moved)


def main():
    design, circuits, old_cables, old_rows = layout(), {}, {}, {}
    for stage in "AB":
        added = {f"{stage}{number}": new_circuit() for number in range(CIRCUITS // 2)}
        circuits |= added
        design += "".join("circuit {} {} {} {} {} wires {} ohm\n".format(name, *circuit)
                          for name, circuit in added.items())
        cables, order, rows = read_report(tool.output(design))
        check_circuits(circuits, cables, rows)
        check_cables(circuits, cables, rows)
        assert cables == old_cables | order and not old_cables.keys() & order.keys()
        for row in rows.values():
            assert row.work == ["terminate"] * (row.cable in order) + ["connect"] * (row.circuit in added)
        for terminal, was in old_rows.items():
            now = rows[terminal]
            assert now == was._replace(work=[]) if was.wire else now[:3] == was[:3], terminal
        check_order(stage, order)
        design += tool.output(design, "--additions")
        old_cables, old_rows = cables, rows
    assert tool.output(design, "--additions") == ""
    check_moving(design, circuits, old_rows)


main()
