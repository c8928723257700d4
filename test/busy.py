#!/usr/bin/env -S python3 -B
"""A stroke follows the hand, on the glass and in the link, however busy the page is."""
import math

from chromium import open_car, strokes_of


def start_afresh(tab):
    tab.press("c")
    tab.catch_up()


def a_circle_stays_round(tab, pointer):
    angles = [math.tau * i / 72 for i in range(73)]
    circle = [(140 + 60 * math.cos(angle), 100 + 60 * math.sin(angle)) for angle in angles]
    start_afresh(tab)
    tab.keep_busy(1.5)
    tab.draw(circle, pointer, seconds=0.6)
    tab.catch_up()
    clear = tab.are_clear([(140, 40), (80, 100), (140, 160), (140, 100)])
    [stroke] = strokes_of(tab.link())
    assert all(min(math.dist(move, point) for point in stroke) <= 4 for move in circle), stroke
    assert clear == [True, True, True, False], clear


def a_dip_below_the_picture_makes_two_bars(tab, pointer):
    start_afresh(tab)
    tab.keep_busy(1.5)
    tab.draw([(100, 300), (100, 480), (300, 480), (300, 300)], pointer, seconds=0.1)
    tab.catch_up()
    link = tab.link()
    assert link == "AAAERJJQBJLcR7LcB7JQ", strokes_of(link)


with open_car() as tab:
    for pointer in ["mouse", "touch"]:
        a_circle_stays_round(tab, pointer)
        a_dip_below_the_picture_makes_two_bars(tab, pointer)
