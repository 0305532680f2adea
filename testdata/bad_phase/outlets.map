A B1 L4 16 A1
