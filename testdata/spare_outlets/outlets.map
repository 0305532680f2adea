A B1 L1 16 A1 A2 A7
A B2 L2 16 A3 A4
A B3 L3 16 A5 A6
A B4 L3 0.999 A8
C B1 L3 16 C1
