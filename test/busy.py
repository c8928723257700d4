#!/usr/bin/env -S python3 -B
"""A stroke follows the hand, on the glass and in the link, however busy the page is."""
import math
import random
import time

from chromium import open_car, strokes_of


def start_afresh(tab):
    tab.press("c")
    tab.catch_up()


def a_circle_stays_round(tab, pointer):
    angles = [math.tau * i / 72 for i in range(73)]
    circle = [(140 + 60 * math.cos(angle), 100 + 60 * math.sin(angle)) for angle in angles]
    start_afresh(tab)
    tab.keep_busy(1.5)
    tab.draw(circle, pointer, seconds=0.6)
    tab.catch_up()
    clear = tab.are_clear([(140, 40), (80, 100), (140, 160), (140, 100)])
    [stroke] = strokes_of(tab.link())
    assert all(min(math.dist(move, point) for point in stroke) <= 4 for move in circle), stroke
    assert clear == [True, True, True, False], clear


def a_dip_below_the_picture_makes_two_bars(tab, pointer):
    start_afresh(tab)
    tab.keep_busy(1.5)
    tab.draw([(100, 300), (100, 480), (300, 480), (300, 300)], pointer, seconds=0.1)
    tab.catch_up()
    link = tab.link()
    assert link == "AAAERJJQBJLcR7LcB7JQ", strokes_of(link)


def random_steps(chance, fingers):
    """Each finger draws twice, in the dark sky, all over the picture, and past its every edge."""
    def in_the_sky():
        return chance.randint(100, 220), chance.randint(30, 60)

    def anywhere():
        return chance.randint(-60, 700), chance.randint(-60, 500)

    def stroke():
        places = [in_the_sky()] + [chance.choice([in_the_sky, anywhere])() for _ in range(7)]
        moves = [("move", place) for place in places[1:]]
        return [("down", places[0]), *moves, ("up", places[-1])]

    to_come = [stroke() + stroke() for _ in range(fingers)]
    while any(to_come):
        finger = chance.choice([finger for finger in range(fingers) if to_come[finger]])
        yield *to_come[finger].pop(0), finger


def expect_clear_in_the_sky(tab, places):
    for x, y in places:
        if 100 <= x <= 220 and 30 <= y <= 60:
            # A bead may be sitting on the very spot.
            around = [(x + across, y + down) for across in [-4, 0, 4] for down in [-4, 0, 4]]
            assert any(tab.are_clear(around)), (x, y)


def any_drawing_is_as_on_an_idle_page(tab, pointer, fingers, seed):
    steps = list(random_steps(random.Random(seed), fingers))
    lines = {}
    for page in ["idle", "busy", "slowed"]:
        start_afresh(tab)
        if page == "busy":
            tab.keep_busy(0.6)
        if page == "slowed":
            tab.call("Emulation.setCPUThrottlingRate", rate=4)
            tab.press("b")
        for step in steps:
            tab.point(pointer, *step)
            if page == "idle":
                tab.catch_up(frames=0)
            else:
                time.sleep(0.005)
        tab.catch_up()
        tab.call("Emulation.setCPUThrottlingRate", rate=1)

        # The breath has fogged the slowed page's glass again.
        if page != "slowed":
            expect_clear_in_the_sky(tab, [place for _, place, _ in steps])
        lines[page] = strokes_of(tab.link())

        # Each finger's moves come in a batch, so either of two may come back in first.
        if fingers > 1:
            lines[page].sort()
        assert lines[page] == lines["idle"], (pointer, seed, lines)


def press_undo_twice(tab, pointer, gap):
    """The page hears both presses at once. Returns the first point of each stroke afterward."""
    for place in [(100, 50), (200, 50)]:
        start_afresh(tab)
        tab.draw([place])
        tab.catch_up()

    # The newest Undo slides in, and leaves another in its place when it's pressed.
    tab.wait_until("document.getAnimations().length == 0")
    place = tab.evaluate("""{
      const box = document.querySelector('[aria-keyshortcuts=F8]').getBoundingClientRect();
      [box.x + box.width / 2, box.y + box.height / 2];
    }""")
    tab.keep_busy(1.5)
    tab.draw([place], pointer)
    time.sleep(gap)
    tab.draw([place], pointer)
    tab.catch_up()
    return [stroke[0] for stroke in strokes_of(tab.link())]


def presses_on_undo_are_timed_by_the_hand(tab):
    assert press_undo_twice(tab, "mouse", gap=0.05) == [(100, 50)]
    assert press_undo_twice(tab, "touch", gap=0.05) == [(100, 50)]
    assert press_undo_twice(tab, "mouse", gap=0.8) == [(200, 50)]


def a_browser_that_keeps_no_moves_still_draws(tab):
    tab.evaluate("delete PointerEvent.prototype.getCoalescedEvents")
    start_afresh(tab)
    tab.draw([(100, 50), (180, 50)])
    tab.catch_up()
    assert tab.link() == "AAACRJFWBdFW"


with open_car() as tab:
    presses_on_undo_are_timed_by_the_hand(tab)
    hands = [("mouse", 1), ("pen", 1), ("touch", 1), ("touch", 3)]
    for seed, (pointer, fingers) in enumerate(hands):
        any_drawing_is_as_on_an_idle_page(tab, pointer, fingers, seed)
    for pointer in ["mouse", "touch"]:
        a_circle_stays_round(tab, pointer)
        a_dip_below_the_picture_makes_two_bars(tab, pointer)
    a_browser_that_keeps_no_moves_still_draws(tab)
