A B1 L1 8 A1 A2
A B2 L2 5 A3 A4
A B3 L3 4 A5 A6
