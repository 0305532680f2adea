A B1 L1 16 A1 A2 A7
A B2 L2 16 A3 A4
A B3 L3 16 A5 A6
C B1 L1 16 C1 C2
C B2 L2 16 C3
C B3 L3 16 C4
