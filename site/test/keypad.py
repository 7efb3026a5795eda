#!/usr/bin/env python3
"""The two things about the keypad that its page tests can't see."""
import sys

sys.dont_write_bytecode = True
from chromium import open_tab

SWAP = ["1", "2", "Close the cycle"]

# A page test finds what the field shows by clicking in it, which gives it the focus.
with open_tab(360) as tab:
    tab.click("Multiply right to left", "Homework", *SWAP * 8, "1", "3")
    before = tab.pictures("#homework-answer:not(:focus)")
    tab.click("Erase", "4")
    assert tab.pictures("#homework-answer:not(:focus)") != before, "Without the focus, the field hides its last number."

# A page test's browser has no scroll bars.
with open_tab(1280, height=700) as tab:
    keys = 'shown(".keypad button").map(key => key.getBoundingClientRect().x)'
    is_long = "document.documentElement.scrollHeight > innerHeight"
    tab.click("Multiply right to left")
    before = tab.run(keys)
    assert not tab.run(is_long)
    tab.click(*SWAP * 12)
    assert tab.run(is_long)
    assert tab.run(keys) == before, "A scroll bar moved the keys."
