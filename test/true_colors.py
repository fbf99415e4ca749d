#!/usr/bin/env -S python3 -B
"""The poster's colors are true where a browser would use its own."""
import tempfile
import zlib

from chromium import open_tab

# Each scheme's paper, and then its eight paints.
SCHEMES = {
    "Midnight": "#14172e #fff3d6 #ffc93c #ff8a3d #f2473f #ff7eb6 #2fc99a #3a9bff #8a6cf5".split(),
    "Print shop": "#f7efdf #22263f #f2b01e #f0682b #d1273b #f08fa8 #138a72 #1f66c1 #6b4a9e".split(),
    "Orchard": "#1d2b24 #f4ecd0 #e6c35c #dd8f45 #c2553d #e3a598 #8fb565 #5fa8a0 #9a7aa8".split(),
    "Porcelain": "#fbfcfe #0d1f4d #d9b45b #2f63c4 #173a8f #9dbdee #3f9aa8 #6b97e0 #6a62b8".split(),
}


def expect_equal(shown, right, what):
    assert shown == right, f"{what}: {shown}, and not {right}"


def middles(tab, target):
    return [((left + right) / 2, (top + bottom) / 2) for left, top, right, bottom in tab.boxes(target)]


def cell(tab, x, y):
    [(left, top, right, _)] = tab.boxes(".sheet")
    return left + (right - left) * x / 800, top + (right - left) * y / 800


def expect_true_colors(tab, scheme):
    """The sheet has Sunset sail on it."""
    paper, *paints = SCHEMES[scheme]
    sky_and_sun = tab.colors_at([cell(tab, 560, 60), cell(tab, 297, 320)])
    expect_equal(sky_and_sun, [paper, paints[1]], "the sky and the sun")
    expect_equal(tab.colors_at(middles(tab, ".pot")), paints, "the paints")

    above_dots = [(x, y - 12) for x, y in middles(tab, ".swatch")]
    expect_equal(tab.colors_at(above_dots), [it[0] for it in SCHEMES.values()], "the swatches' papers")
    dots = [it[pot] for it in SCHEMES.values() for pot in [1, 2, 4, 6, 7]]
    expect_equal(tab.colors_at(middles(tab, ".swatch i")), dots, "the swatches' paints")


def contrast(first, second):
    """The ratio that WCAG defines, which should be 3 or more for a line."""
    def luminance(color):
        parts = [part / 255 for part in bytes.fromhex(color[1:])]
        linear = [it / 12.92 if it <= 0.04045 else ((it + 0.055) / 1.055) ** 2.4 for it in parts]
        return 0.2126 * linear[0] + 0.7152 * linear[1] + 0.0722 * linear[2]

    darker, lighter = sorted([luminance(first), luminance(second)])
    return (lighter + 0.05) / (darker + 0.05)


def ringed(tab, target, gaps, ground):
    """Whether each match has a line that stands out, at one of these distances from its top."""
    points = [((box[0] + box[2]) / 2, box[1] - gap) for box in tab.boxes(target) for gap in gaps]
    marks = [contrast(color, ground) >= 3 for color in tab.colors_at(points)]
    return [any(marks[at:at + len(gaps)]) for at in range(0, len(marks), len(gaps))]


def expect_theme_around_the_colors(tab, scheme, paint):
    [ground] = tab.colors_at([(1, 1)])
    assert ground in ["#000000", "#ffffff"], f"the page is {ground}, and not the theme's color"
    expect_equal(ringed(tab, ".sheet", [1, 2], ground), [True], "the sheet's edge")
    expect_equal(ringed(tab, ".pot", [3, 4], ground), [it == paint for it in range(1, 9)], "the chosen paint")
    expect_equal(ringed(tab, ".swatch", [3, 4], ground), [it == scheme for it in SCHEMES], "the chosen scheme")


def colors_are_true_in_every_theme(tab):
    tab.first_visit()
    tab.click("Sunset sail")
    for scheme, paint in zip(SCHEMES, [2, 1, 5, 8]):
        tab.click(scheme)
        tab.click(f"Paint {paint}")
        for shade in ["light", "dark"]:
            for is_forced in [False, True]:
                tab.set_theme(shade, is_forced)
                expect_true_colors(tab, scheme)
                if is_forced:
                    expect_theme_around_the_colors(tab, scheme, paint)


def the_rest_follows_a_contrast_theme(tab):
    tab.first_visit()
    tab.click("Blank sheet")
    for shade in ["light", "dark"]:
        tab.set_theme(shade, is_forced=True)
        with_own_colors = tab.evaluate("""{
          const probe = document.body.appendChild(document.createElement('i'));
          const solid = color => color.match(/[\\d.]+/g).slice(0, 3).join();
          const theme = [
            'Canvas', 'CanvasText', 'ButtonFace', 'ButtonText', 'Field', 'FieldText', 'GrayText',
            'Highlight', 'HighlightText', 'SelectedItem', 'SelectedItemText',
          ].map(name => {
            probe.style.color = name;
            return solid(getComputedStyle(probe).color);
          });
          probe.remove();
          [...document.querySelectorAll('.app :is(h1, h2, p, label, aside, button):not(.pot)')].filter(it => {
            const {color, backgroundColor: fill} = getComputedStyle(it);
            const isClear = /^rgba.*, 0.$/.test(fill);
            return !theme.includes(solid(color)) || !(isClear || theme.includes(solid(fill)));
          }).map(it => it.textContent);
        }""")
        expect_equal(with_own_colors, [], "what ignores the theme")


def sunset_sail_prints_on_its_paper(tab):
    tab.first_visit()
    tab.click("Sunset sail")
    with tempfile.TemporaryDirectory() as folder:
        file = tab.save_svg(folder)
        shapes = file.read_text().split("\n", 1)[1]
        expect_equal((shapes.count("<circle "), shapes.count("<")), (800, 801), "circles and tags")
        expect_equal(zlib.crc32(shapes.encode()), 0xFDC90E02, "the circles' checksum")
        tab.load(file.as_uri())
        expect_equal(tab.printed_colors(has_backgrounds=False)[:2], ["#14172e", "#ffc93c"], "the sky and the sun")


def every_saved_svg_prints_alike_with_and_without_backgrounds(tab):
    for scheme, size in zip(SCHEMES, ["a4", "square", "letter", "inches_24_by_36"]):
        tab.first_visit()
        tab.click(scheme)
        tab.set_field(".size select", size)
        with tempfile.TemporaryDirectory() as folder:
            tab.load(tab.save_svg(folder).as_uri())
            plain = tab.printed_colors(has_backgrounds=False)
            expect_equal(plain[0], SCHEMES[scheme][0], f"the paper of {scheme}")
            expect_equal(plain, tab.printed_colors(has_backgrounds=True), f"the colors of {scheme}")


def the_page_prints_its_true_colors(tab):
    tab.first_visit()
    tab.click("Blank sheet")
    tab.set_field(".mixer label:last-child input", "#123456")
    printed = tab.printed_colors(has_backgrounds=False)
    assert printed.count("#123456") == 2, "the paper is on the sheet and in its field"
    swatches = [it[part] for it in SCHEMES.values() for part in [0, 1, 2, 4, 6, 7]]
    expect_equal([it for it in SCHEMES["Midnight"] + swatches if it not in printed], [], "what isn't printed")


with open_tab() as tab:
    colors_are_true_in_every_theme(tab)
    the_rest_follows_a_contrast_theme(tab)
    tab.set_theme("light", is_forced=False)
    sunset_sail_prints_on_its_paper(tab)
    every_saved_svg_prints_alike_with_and_without_backgrounds(tab)
    the_page_prints_its_true_colors(tab)
