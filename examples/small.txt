spares 20%
kind signal
size 4C 4 cores 12.1 ohm/km

cabinet RELAY 12 terminals
cabinet LOC1 12 terminals
cabinet LOC2 12 terminals
cable C1 4C 450 m RELAY:1-4 LOC1:1-4
stretch LOC1 LOC2 300 m

circuit S1 signal RELAY LOC2 2 wires 30 ohm
