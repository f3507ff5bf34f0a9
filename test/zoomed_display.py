#!/usr/bin/env python3
"""Opens the room's display in a zoomed browser, and measures the seating."""
import time

from chromium import zoomed_tab
from harness import Person, move_on, serving

ZOOMS = [33, 67, 75, 110, 175, 300, 500]
WINDOWS = [(1280, 800), (1920, 953), (1366, 657)]

# `size` is the seating's type as a percentage of the screen's, and `bottom` is how far down the
# window it reaches, from 0 to 1. It also tries the next size up, and the full size.
MEASURE = """(() => {
  const [main, floor] = ["main", ".floor"].map(it => document.querySelector(it))
  if (!floor) return null
  const type = it => parseFloat(getComputedStyle(it).fontSize)
  const [plan, size] = [floor.parentElement, Math.round(100 * type(floor) / type(main))]
  const bottom = () => plan.getBoundingClientRect().bottom
  const would_fit = percent => {
    const was = plan.style.fontSize
    plan.style.fontSize = percent + "%"
    const spare = visualViewport.height - parseFloat(getComputedStyle(main).paddingBottom) - bottom()
    plan.style.fontSize = was
    return spare >= 1
  }
  return {
    zoom: Math.round(100 * devicePixelRatio),
    tables: floor.children.length,
    size,
    bottom: bottom() / visualViewport.height,
    could_be_larger: size < 100 && [size + 2, 100].some(would_fit),
  }
})()"""


def in_round_one(host, guests):
    details = {"title": "Spring Mixer", "venue": "The Hall", "date": "2999-01-01", "starts": "19:30"}
    evening = host.call("planning/plan", details=details | {"places": 200, "tables": 100})
    for guest in guests:
        guest.call("tickets/sign_up", id=evening, entry={"tag": {"name": guest.name}, "contact": {}})
    for row in host.call("door/guests", id=evening):
        host.call("door/check_in", id=evening, guest_id=row["id"])
    move_on(host, evening, "rounds/start")
    return f"/evenings/{evening}/display"


def check(tab, is_right, case):
    """The page needs a moment to fit, so this waits for the right answer, twice running."""
    was = None
    for _ in range(200):
        time.sleep(0.05)
        seen = tab.evaluate(MEASURE)
        if seen and seen == was and is_right(seen):
            return
        was = seen
    raise AssertionError(f"{case}: {seen}")


def is_full_size(seen):
    return seen["tables"] == 2 and seen["size"] == 100 and seen["bottom"] <= 1


def fills_the_screen(seen):
    return seen["tables"] == 100 and 0.8 <= seen["bottom"] <= 1


def is_as_large_as_fits(seen):
    return seen["bottom"] <= 1 and not seen["could_be_larger"]


with serving():
    host = Person("admin")
    host.call("account/sign_in", **host.login)
    guests = [Person(f"guest{number}") for number in range(200)]
    for guest in guests:
        guest.start_joining()
    for guest in guests:
        guest.finish_joining()
    small, middling, large = (in_round_one(host, guests[:count]) for count in (4, 41, 200))

    for address, is_right, width, height, zoom in [
        (small, is_full_size, 1280, 800, 100),
        (small, is_full_size, 1280, 800, 90),
        (small, is_full_size, 1280, 800, 75),
        (small, is_full_size, 1920, 953, 90),
        (small, is_full_size, 1920, 953, 67),
        (large, fills_the_screen, 1920, 953, 100),
        (large, fills_the_screen, 1920, 953, 90),
    ]:
        with zoomed_tab(zoom) as tab:
            tab.resize(width, height)
            tab.visit(host, address)
            case = f"{width} by {height} at {zoom}%"
            check(tab, lambda seen: seen["zoom"] == zoom and is_right(seen), case)

    for zoom in ZOOMS:
        with zoomed_tab(zoom) as tab:
            for address, tables in (small, 2), (middling, 20), (large, 100):
                tab.visit(host, address)
                for width, height in WINDOWS:
                    tab.resize(width, height)
                    case = f"{tables} tables in {width} by {height} at {zoom}%"
                    check(tab, lambda seen: seen["tables"] == tables and is_as_large_as_fits(seen), case)
