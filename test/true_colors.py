#!/usr/bin/env -S python3 -B
"""The poster's colors are true where a browser would use its own."""
from chromium import open_tab

# Each scheme's paper, and then its eight paints.
SCHEMES = {
    "Midnight": "#14172e #fff3d6 #ffc93c #ff8a3d #f2473f #ff7eb6 #2fc99a #3a9bff #8a6cf5".split(),
    "Print shop": "#f7efdf #22263f #f2b01e #f0682b #d1273b #f08fa8 #138a72 #1f66c1 #6b4a9e".split(),
    "Orchard": "#1d2b24 #f4ecd0 #e6c35c #dd8f45 #c2553d #e3a598 #8fb565 #5fa8a0 #9a7aa8".split(),
    "Porcelain": "#fbfcfe #0d1f4d #d9b45b #2f63c4 #173a8f #9dbdee #3f9aa8 #6b97e0 #6a62b8".split(),
}


def expect_equal(shown, right, what):
    assert shown == right, f"{what}: {shown}, and not {right}"


def middles(tab, target):
    return [((left + right) / 2, (top + bottom) / 2) for left, top, right, bottom in tab.boxes(target)]


def cell(tab, x, y):
    [(left, top, right, _)] = tab.boxes(".sheet")
    return left + (right - left) * x / 800, top + (right - left) * y / 800


def expect_true_colors(tab, scheme):
    """The sheet has Sunset sail on it."""
    paper, *paints = SCHEMES[scheme]
    sky_and_sun = tab.colors_at([cell(tab, 560, 60), cell(tab, 297, 320)])
    expect_equal(sky_and_sun, [paper, paints[1]], "the sky and the sun")
    expect_equal(tab.colors_at(middles(tab, ".pot")), paints, "the paints")

    above_dots = [(x, y - 12) for x, y in middles(tab, ".swatch")]
    expect_equal(tab.colors_at(above_dots), [it[0] for it in SCHEMES.values()], "the swatches' papers")
    dots = [it[pot] for it in SCHEMES.values() for pot in [1, 2, 4, 6, 7]]
    expect_equal(tab.colors_at(middles(tab, ".swatch i")), dots, "the swatches' paints")


def print_shop_shows_in_a_dark_contrast_theme(tab):
    tab.first_visit()
    tab.set_theme("dark", is_forced=True)
    tab.click("Sunset sail")
    tab.click("Print shop")
    expect_true_colors(tab, "Print shop")


with open_tab() as tab:
    print_shop_shows_in_a_dark_contrast_theme(tab)
