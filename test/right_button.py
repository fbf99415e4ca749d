#!/usr/bin/env -S python3 -B
"""What sheet.tests can't show. A test tab drags only with the left button."""
from chromium import open_tab


def drag_across_the_sheet(tab, button):
    """Drags from the cell (100, 300) to (700, 300). The sheet is 800 pixels wide."""
    [(left, top, _, _)] = tab.boxes(".sheet")
    for event, x in [("mousePressed", 100), ("mouseMoved", 700), ("mouseReleased", 700)]:
        tab.send("Input.dispatchMouseEvent", type=event, x=left + x, y=top + 300, button=button, clickCount=1)
        tab.run("")


def has_paint(tab):
    return tab.evaluate("document.querySelector('.covered').textContent") != "Nothing is painted yet."


with open_tab() as tab:
    for button in ["left", "right"]:
        tab.first_visit(1600, 920)
        tab.click("Blank sheet")
        drag_across_the_sheet(tab, button)
        assert has_paint(tab) == (button == "left"), f"after a drag with the {button} button"
