#!/usr/bin/env python3
"""Checks that README.md shows its sample design in full, and just what the program prints for it."""
import pathlib
import textwrap

import tool

PROJECT = pathlib.Path(__file__).resolve().parent.parent


def main():
    readme = (PROJECT / "README.md").read_text()
    design = (PROJECT / "examples/small.txt").read_text()
    for text in design, tool.output(design), tool.output(design, "--additions"):
        block = textwrap.indent(text.strip("\n"), "    ")
        assert f"\n\n{block}\n\n" in readme, f"README.md doesn't show:\n{text}"


main()
