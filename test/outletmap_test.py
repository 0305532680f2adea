#!/usr/bin/env python3
"""Tests the Python library by itself."""
import sys
import tempfile
import unittest
from decimal import Decimal
from pathlib import Path

sys.dont_write_bytecode = True
sys.path.insert(0, str(Path(__file__).resolve().parent.parent / "python"))
import outletmap


def load(contents):
    with tempfile.TemporaryDirectory() as folder:
        path = Path(folder) / "outlets.map"
        if contents is not None:
            path.write_bytes(contents)
        return outletmap.load(path)


class OutletMapTest(unittest.TestCase):
    def test_answers_branch_and_phase(self):
        layout = load(b"\xef\xbb\xbf# rack 1\r\nA B1 L1 16 A2 A1  # top\r\n\r\nB B1 L3 12.8 B1")
        self.assertEqual(layout.outlets(), ["A2", "A1", "B1"])
        self.assertEqual(layout.branch_of("A1"), ("A", "B1", "L1", 16))
        self.assertEqual(layout.branch_of("B1"), ("B", "B1", "L3", Decimal("12.8")))
        self.assertEqual(layout.phase_of("B1"), "L3")
        self.assertRaises(KeyError, layout.phase_of, "C1")

    def test_does_not_parse_an_unchanged_file_again(self):
        self.assertIs(load(b"A B1 L1 16 A1"), load(b"A B1 L1 16 A1"))

    def test_refuses_a_bad_file(self):
        for contents, message in [
            (None, "can't read the file: No such file"),
            (b"\xff", "isn't UTF-8"),
            (b"# nothing\n", "lists no outlets"),
            (b"A B1 L1 16", "line 1: expected STRIP"),
            (b"\nA B1 L4 16 A1", "line 2: the phase"),
            (b"A B1 L1 16 A1\nA B1 L2 16 A2", "line 2: strip A already has a branch B1"),
            (b"A B1 L1 16 A1\nB B1 L2 16 A1", "line 2: outlet A1 is listed twice"),
            (b"aB B1 L1 16 A1\nC B1 L1 16 A2\nAb B2 L1 16 A3", "line 3: strip Ab is also spelled aB$"),
            (b"A b1 L1 16 A1\nA B2 L1 16 A2\nA B1 L1 16 A3", "line 3: strip A already has a branch B1$"),
            (b"A B1 L1 16 A1\na b1 L1 16 A2", "line 2: strip a is also spelled A$"),
            (b"A B1 L1 16 A1\na B2 L4 16 A2", "line 2: the phase"),
            (b"A B1 L1 16 A1\na B2 L2 16 A1", "line 2: outlet A1 is listed twice"),
        ]:
            with self.subTest(contents), self.assertRaisesRegex(outletmap.MapError, message):
                load(contents)

    def test_compares_other_letters_exactly(self):
        for one, other in [("É", "é"), ("ß", "ss"), ("\N{KELVIN SIGN}", "k"), ("[", "{")]:
            with self.subTest(one):
                lines = ["%s %s L1 16 A1" % (one, one), "%s %s L2 16 A2" % (one, other), "%s B1 L3 16 A3" % other]
                self.assertEqual(outletmap.parse(lines).outlets(), ["A1", "A2", "A3"])

    def test_refuses_a_bad_rating(self):
        for rating in ["0", "-1", "1000.001", "1.0001", "16A", "NaN", "1e2"]:
            with self.subTest(rating), self.assertRaisesRegex(outletmap.MapError, "line 1: the rating"):
                outletmap.parse(["A B1 L1 %s A1" % rating])


unittest.main()
