#!/usr/bin/env -S python3 -B
"""What messages.tests can't show. A test tab ends the animation that follows the scrolling, and its
canvas never fails."""
from chromium import open_tab


def overlaps(a, b):
    return a[0] < b[2] and b[0] < a[2] and a[1] < b[3] and b[1] < a[3]


def expect_clear_of_controls(tab, target, height):
    controls = tab.boxes(".app :is(button, input, select):not(.toast *)")
    for box in tab.boxes(target):
        assert 0 <= box[1] and box[3] <= height, box
        assert not any(overlaps(box, control) for control in controls), box


def warning_follows_the_scrolling(tab, width, height):
    tab.first_visit(width, height, is_phone=True)
    tab.set_field("[aria-label=Budget]", "100")
    for place in ["center", "end", "start"]:
        tab.run(f"document.querySelector('[aria-label=Budget]').scrollIntoView({{block: '{place}'}})")
        expect_clear_of_controls(tab, ".coverage.short", height)
        [count], [warning] = tab.boxes(".count"), tab.boxes(".coverage.short")
        assert 0 <= warning[1] - count[3] < 16, "it's in its place, under the count"
        tab.run("scrollTo(0, 0)")
        expect_clear_of_controls(tab, ".coverage.short", height)


def png_failures_do_not_pile_up(tab):
    tab.first_visit(375, 553, is_phone=True)
    tab.run("OffscreenCanvas.prototype.getContext = () => null")
    for _ in range(5):
        tab.click("Save PNG")
        assert len(tab.boxes(".toast[data-kind=error]")) == 1
    expect_clear_of_controls(tab, ".toast", 553)


with open_tab() as tab:
    for width, height in [(360, 560), (390, 664), (430, 932), (480, 1280)]:
        warning_follows_the_scrolling(tab, width, height)
    png_failures_do_not_pile_up(tab)
