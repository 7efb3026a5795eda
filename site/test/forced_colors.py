#!/usr/bin/env python3
"""With forced colors, as in Windows' contrast themes, the page still shows all that it draws."""
import math
import re
import sys

sys.dont_write_bytecode = True
from chromium import open_tab


def set_colors(tab, scheme, is_forced):
    features = {"prefers-color-scheme": scheme, "forced-colors": "active" if is_forced else "none"}
    tab.call("Emulation.setEmulatedMedia", features=[{"name": name, "value": value} for name, value in features.items()])
    tab.run("settled()")


def answer(tab, text):
    tab.type("Your answer", text)
    tab.click("Check")


def drawn_chart(tab):
    """A character for each cell: O for a big dot on a line, o for a small one, and ? for anything else."""
    drawn = ""
    for rows in tab.pictures(".cycle .cell"):
        middle = len(rows[0]) // 2
        dot, line = (sum(abs(row[x] - rows[5][5]) > 100 for row in rows[4:-4]) for x in (middle, 5))
        drawn += "?" if not 1 <= line <= 2 else "O" if 14 <= dot <= 18 else "o" if 4 <= dot <= 8 else "?"
    return drawn


def check_charts(scheme):
    with open_tab(1280) as tab:
        set_colors(tab, scheme, is_forced=True)
        tab.click("Multiply right to left", "Homework", "The order")
        tab.type("Your problem", "(1 2 3)(4 5)")
        answer(tab, "5")
        tab.click("Walk it for me")
        assert (drawn := drawn_chart(tab)) == "ooOoo" + "oOoOo", f"The trace's {scheme} chart is {drawn}."
        answer(tab, "6")
        assert (drawn := drawn_chart(tab)) == "ooOooO" + "oOoOoO", f"The solution's {scheme} chart is {drawn}."


# Says, of each element and of what's drawn before and after it, whether it has a fill that stands out
# from the page. A button that's filled only for emphasis keeps its border and its words.
FILLS = """(() => {
  const pen = new OffscreenCanvas(1, 1).getContext("2d", { willReadFrequently: true })
  const page = getComputedStyle(document.body).backgroundColor
  const gray = color => {
    for (pen.fillStyle of [page, color]) pen.fillRect(0, 0, 1, 1)
    return pen.getImageData(0, 0, 1, 1).data.slice(0, 3).reduce((sum, part) => sum + part) / 3
  }
  return shown("body *:not(button.primary)").flatMap(e => ["", "::before", "::after"].map(part => {
    const style = getComputedStyle(e, part)
    const is_filled = style.backgroundImage != "none" || Math.abs(gray(style.backgroundColor) - gray(page)) > 80
    return [[e.localName, ...e.classList].join(".") + part, is_filled && (!part || style.content != "none")]
  }))
})()"""


def lost_fills(tab, scheme):
    set_colors(tab, scheme, is_forced=False)
    usual = tab.run(FILLS)
    set_colors(tab, scheme, is_forced=True)
    forced = tab.run(FILLS)
    return {name for (name, was_filled), (_, is_filled) in zip(usual, forced, strict=True) if was_filled and not is_filled}


def check_every_screen(scheme):
    with open_tab(1280) as tab:
        tab.run('control("Multiply right to left")')
        lost = lost_fills(tab, scheme)
        tab.click("Multiply right to left", "Homework", "The order")
        tab.type("Your problem", "(1 2 3)(4 5)")
        answer(tab, "5")
        for step in ["Go to 3", "Walk it for me", "Drill this shortcut"]:
            tab.click(step)
            lost |= lost_fills(tab, scheme)

        # A pass fills one of the banner's pips.
        cycles = re.findall(r"\((.*?)\)", tab.run('shown(".given .math")[0].innerText'))
        answer(tab, str(math.lcm(*(len(cycle.split()) for cycle in cycles))))
        assert tab.run('shown(".earned").length') == 1
        lost |= lost_fills(tab, scheme)
        for steps in [["Products"], ["Show the solution", "Follow 1"], ["Workbench", "Follow 1"]]:
            tab.click(*steps)
            lost |= lost_fills(tab, scheme)
        assert not lost, f"A {scheme} contrast theme paints over {', '.join(sorted(lost))}."


for scheme in ["light", "dark"]:
    check_every_screen(scheme)
    check_charts(scheme)
