# The molding line's quality circle wants to know why lunch box lids warp.
trials 32

setting Melt temperature | 220 °C | 240 °C
setting Mold temperature | 40 °C | 60 °C
setting Injection speed | 50 mm/s | 80 mm/s
setting Hold pressure | 40 MPa | 60 MPa
setting Hold time | 3 s | 6 s
setting Cooling time | 10 s | 20 s
setting Back pressure | 5 MPa | 10 MPa
setting Screw speed | 60 rpm | 100 rpm
setting Drying time | 2 h | 4 h
setting Regrind | none | one fifth
setting Gate | narrow | wide
setting Resin lot | old | new

pair Melt temperature * Mold temperature
pair Mold temperature * Cooling time
pair Hold pressure * Hold time
pair Hold pressure * Gate
pair Injection speed * Gate
pair Drying time * Regrind
