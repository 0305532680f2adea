A B1 L1 16 A1 A2
A B2 L2 16 A3
B b1 L3 16 a1 a2
