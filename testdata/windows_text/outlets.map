# rack 1

A B1 L1 16 A1 A2  # checked
A B2 L2 16 A3 A4  # checked
A B3 L3 16 A5 A6  # checked
