#!/usr/bin/env -S python3 -B
"""The middle button draws nothing, and a click with Control held breathes on one spot."""
from chromium import CONTROL, open_car

with open_car() as tab:
    tab.draw([(100, 50), (180, 50)])

    # Headlights pass behind this line, so it's looked for in the link and not on the glass.
    tab.draw([(100, 300), (180, 300)], button="middle")
    tab.catch_up()
    assert tab.link() == "AAACRJFWBdFW" and tab.are_clear([(140, 50)]) == [True]

    # That's two seconds, or longer on a slow machine, where the page's time may lag.
    tab.draw([(140, 65)], keys=CONTROL)
    tab.catch_up(frames=120)
    assert tab.are_clear([(140, 50), (140, 65)]) == [False, False]
    ghost, beside = tab.brightness([(140, 50), (140, 37)])
    assert ghost < beside - 30, (ghost, beside)
    assert tab.link() == "AAACRJFWBdFW"
