#!/usr/bin/env python3
"""With forced colors, as in Windows' contrast themes, the page still shows all that it draws."""
import sys

sys.dont_write_bytecode = True
from chromium import open_tab


def set_colors(tab, scheme, is_forced):
    features = {"prefers-color-scheme": scheme, "forced-colors": "active" if is_forced else "none"}
    tab.call("Emulation.setEmulatedMedia", features=[{"name": name, "value": value} for name, value in features.items()])
    tab.run("settled()")


def answer(tab, text):
    tab.type("Your answer", text)
    tab.click("Check")


def drawn_chart(tab):
    """A character for each cell: O for a big dot on a line, o for a small one, and ? for anything else."""
    drawn = ""
    for rows in tab.pictures(".cycle .cell"):
        middle = len(rows[0]) // 2
        dot, line = (sum(abs(row[x] - rows[5][5]) > 100 for row in rows[4:-4]) for x in (middle, 5))
        drawn += "?" if not 1 <= line <= 2 else "O" if 14 <= dot <= 18 else "o" if 4 <= dot <= 8 else "?"
    return drawn


def check_charts(scheme):
    with open_tab(1280) as tab:
        set_colors(tab, scheme, is_forced=True)
        tab.click("Multiply right to left", "Homework", "The order")
        tab.type("Your problem", "(1 2 3)(4 5)")
        answer(tab, "5")
        tab.click("Walk it for me")
        assert (drawn := drawn_chart(tab)) == "ooOoo" + "oOoOo", f"The trace's {scheme} chart is {drawn}."
        answer(tab, "6")
        assert (drawn := drawn_chart(tab)) == "ooOooO" + "oOoOoO", f"The solution's {scheme} chart is {drawn}."


for scheme in ["light", "dark"]:
    check_charts(scheme)
