#!/usr/bin/env python3
"""Opens the room's display in a zoomed browser, and measures the seating."""
import time

from chromium import zoomed_tab
from harness import Evening, joined, serving

ZOOMS = [33, 67, 75, 110, 175, 300, 500]
WINDOWS = [(1280, 800), (1920, 953), (1366, 657)]

# `size` is the seating's type as a percentage of the screen's, and `bottom` is how far down the
# window it reaches, from 0 to 1. It also tries the next size up, and the full size.
MEASURE = """(() => {
  const [main, floor] = ["main", ".floor"].map(it => document.querySelector(it))
  if (!floor) return null
  const type = it => parseFloat(getComputedStyle(it).fontSize)
  const [plan, size] = [floor.parentElement, Math.round(100 * type(floor) / type(main))]
  const bottom = () => plan.getBoundingClientRect().bottom
  const would_fit = percent => {
    const was = plan.style.fontSize
    plan.style.fontSize = percent + "%"
    const spare = visualViewport.height - parseFloat(getComputedStyle(main).paddingBottom) - bottom()
    plan.style.fontSize = was
    return spare >= 1
  }
  return {
    zoom: Math.round(100 * devicePixelRatio),
    tables: floor.children.length,
    size,
    bottom: bottom() / visualViewport.height,
    could_be_larger: size < 100 && [size + 2, 100].some(would_fit),
  }
})()"""


def in_round_one(host, guests):
    evening = Evening.planned(host, places=200, tables=100)
    evening.admit(guests)
    evening.next_round()
    return f"/evenings/{evening.id}/display"


def check(tab, is_right, case):
    """The page needs a moment to fit, so this waits for the right answer, twice running."""
    was = None
    for _ in range(200):
        time.sleep(0.05)
        seen = tab.evaluate(MEASURE)
        if seen and seen == was and is_right(seen):
            return
        was = seen
    raise AssertionError(f"{case}: {seen}")


def is_full_size(seen):
    return seen["tables"] == 2 and seen["size"] == 100 and seen["bottom"] <= 1


def fills_the_screen(seen):
    return seen["tables"] == 100 and 0.8 <= seen["bottom"] <= 1


def is_as_large_as_fits(seen):
    return seen["bottom"] <= 1 and not seen["could_be_larger"]


with serving() as host:
    guests = joined(f"guest{number}" for number in range(200))
    small, middling, large = (in_round_one(host, guests[:count]) for count in (4, 41, 200))

    for address, is_right, width, height, zoom in [
        (small, is_full_size, 1280, 800, 100),
        (small, is_full_size, 1280, 800, 90),
        (small, is_full_size, 1280, 800, 75),
        (small, is_full_size, 1920, 953, 90),
        (small, is_full_size, 1920, 953, 67),
        (large, fills_the_screen, 1920, 953, 100),
        (large, fills_the_screen, 1920, 953, 90),
    ]:
        with zoomed_tab(zoom) as tab:
            tab.resize(width, height)
            tab.visit(host, address)
            case = f"{width} by {height} at {zoom}%"
            check(tab, lambda seen: seen["zoom"] == zoom and is_right(seen), case)

    for zoom in ZOOMS:
        with zoomed_tab(zoom) as tab:
            for address, tables in (small, 2), (middling, 20), (large, 100):
                tab.visit(host, address)
                for width, height in WINDOWS:
                    tab.resize(width, height)
                    case = f"{tables} tables in {width} by {height} at {zoom}%"
                    check(tab, lambda seen: seen["tables"] == tables and is_as_large_as_fits(seen), case)
