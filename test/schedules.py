"""Reads a printed report, and follows wires through its schedules as a tester on site would."""
import collections
import re

# The cables and the order have each cable's size and length, and the rows are by terminal, as in L3:12.
Report = collections.namedtuple("Report", "cables order rows")

# `far` and `jumper` are terminals. A core has a `wire`, an `old_wire` or neither.
Row = collections.namedtuple("Row", "cable core far circuit wire old_wire has_equipment jumper work")


def cabinet_of(terminal):
    return terminal.split(":")[0]


def read_row(cabinet, core, far, circuit, *cells):
    cable, number = core.split(":")
    label, link, *work = ("", "", *cells) if circuit.startswith("(") else cells
    is_old = label.startswith("old ")
    jumper = re.search(r"jumper to (\d+)", link)
    return Row(cable, int(number), far, circuit,
               wire=int(label) if label and not is_old else None,
               old_wire=int(label.removeprefix("old ")) if is_old else None,
               has_equipment="equipment" in link,
               jumper=jumper and f"{cabinet}:{jumper[1]}",
               work=work[0].split(", ") if work else [])


def read_report(text):
    """The design mustn't have reserved terminals."""
    report = Report({}, {}, {})
    for section in text.split("\n\n"):
        title, *lines = section.splitlines()
        table = [re.split(" {2,}", line.strip()) for line in lines[1:]]
        if title in ("CABLES", "CABLE ORDER"):
            cables = report.cables if title == "CABLES" else report.order
            for name, size, _, _, length, *_ in table:
                cables[name] = (size, int(length.removesuffix(" m")))
        elif title.startswith("CABINET "):
            cabinet = cabinet_of(title.removeprefix("CABINET "))
            for number, *cells in table:
                terminal = f"{cabinet}:{number}"
                assert terminal not in report.rows, terminal
                report.rows[terminal] = read_row(cabinet, *cells)
    return report


def wire_ends(rows):
    """The terminal at each end of every wire that isn't old, by its circuit, number and cabinet."""
    return {(row.circuit, row.wire, cabinet_of(terminal)): terminal
            for terminal, row in rows.items() if row.wire and not row.jumper}


def follow(rows, terminal):
    """Follows a wire from one end to the other. Returns the terminal where it comes out of each cable."""
    first, arrivals = rows[terminal], []
    while True:
        near = rows[terminal]
        far = rows[near.far]
        assert (far.cable, far.core, far.far) == (near.cable, near.core, terminal), terminal
        assert (near.circuit, near.wire) == (far.circuit, far.wire) == (first.circuit, first.wire), terminal
        assert near.has_equipment == (not arrivals), terminal
        assert terminal not in arrivals and near.far not in arrivals, "it takes a core twice"
        arrivals.append(near.far)
        if far.jumper is None:
            assert far.has_equipment, near.far
            return arrivals
        assert rows[far.jumper].jumper == near.far, near.far
        terminal = far.jumper
