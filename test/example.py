#!/usr/bin/env python3
"""Runs README.md's example, and checks that it prints what that page shows."""
import os, re, subprocess
from service import ADMIN, blocks_in_readme, serving

SECTION = "Commissioning a substation"


def lines_without_times(text):
    return re.sub(r"\d{4}-\d\d-\d\dT[\d:.]+Z", "TIME", text).strip().splitlines()


with serving():
    commands = "".join(blocks_in_readme(SECTION, "sh"))
    printed = subprocess.check_output(["sh", "-ec", commands], env=os.environ | ADMIN, encoding="utf-8")

# A terminal doesn't show the sheet's byte order mark.
shown = "".join(blocks_in_readme(SECTION, "text"))
assert lines_without_times(printed.replace("\ufeff", "")) == lines_without_times(shown), printed
