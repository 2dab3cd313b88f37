# A relay room feeds two cabinets, and a third is being added for a new junction.

# The company's rules
spares 20% min 2
kind signal
kind points
kind track twisted
kind power alone
share signal points

# Standard sizes
size 4C-2.5    4 cores  7.41 ohm/km
size 7C-1.5    7 cores  12.1 ohm/km
size 12C-1.5  12 cores  12.1 ohm/km
size 12C-2.5  12 cores  7.41 ohm/km
size 19C-1.5  19 cores  12.1 ohm/km
size 2P-0.9    2 pairs  27.5 ohm/km
size 5P-0.9    5 pairs  27.5 ohm/km

# What's beside the track
cabinet RR    60 terminals
cabinet LOC1  60 terminals
cabinet LOC2  48 terminals
cabinet LOC3  24 terminals
reserved LOC3 1-2

cable C1  12C-1.5  450 m  RR:1-12     LOC1:1-12
cable C2  12C-1.5  600 m  LOC1:13-24  LOC2:1-12
cable T1  5P-0.9  1050 m  RR:13-22    LOC2:13-22
faulty C2 3
stretch LOC2 LOC3 300 m

# Circuits that are already wired
circuit S1-RED  signal  RR LOC2  2 wires  30 ohm
wire S1-RED 1  C1:1 C2:1
wire S1-RED 2  C1:2 C2:2

# Circuits that are needed
circuit S3-RED   signal  RR   LOC3  2 wires  35 ohm
circuit P7-DET   points  RR   LOC3  4 wires  40 ohm
circuit TC3-RX   track   RR   LOC3  2 wires  80 ohm
circuit P7-FEED  power   LOC1 LOC3  2 wires  15 ohm
