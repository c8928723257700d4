#!/usr/bin/env -S python3 -B
"""After the browser resets its graphics, the picture is whole again by itself."""
from chromium import open_car

# Only a canvas that's on the GPU is lost with it, so this gives Chromium one in software.
ON_THE_GPU = [
    "--use-gl=angle", "--use-angle=swiftshader", "--ignore-gpu-blocklist",
    "--enable-gpu-rasterization", "--enable-unsafe-swiftshader",
    "--disable-gpu-process-crash-limit",
]

# While the frames' clock is stopped, nothing moves, so every frame should be the very same.
STOPPABLE_CLOCK = """{
  const request = requestAnimationFrame;
  let now;
  requestAnimationFrame = then => request(time => then(window.is_stopped ? now : now = time));
}"""

# It lists every canvas that the page paints on, without keeping any alive.
CANVAS_LIST = """{
  const getContext = HTMLCanvasElement.prototype.getContext, made = [];
  HTMLCanvasElement.prototype.getContext = function (...args) {
    made.push(new WeakRef(this));
    return getContext.apply(this, args);
  };
  window.canvases = () => [...new Set(made.map(weak => weak.deref()))].filter(Boolean);
  window.wipe = canvas => {
    canvas.getContext('2d').reset();
    canvas.dispatchEvent(new Event('contextrestored'));
  };
}"""


def stop_the_clock(tab, width, height):
    """Returns a function that checks that the picture is as it is now."""
    places = [(x, y) for x in range(0, width, 5) for y in range(0, height, 5)]
    tab.evaluate("window.is_stopped = true")
    tab.catch_up()
    before = tab.brightness(places)

    # The page has three frames and not a second, since a test's machine may be slow.
    def expect_unchanged(after):
        tab.wait_frames(3)
        changed = sum(a != b for a, b in zip(before, tab.brightness(places)))
        assert changed == 0, f"{changed} of {len(places)} places changed after {after}"

    return expect_unchanged


def crash_the_gpu(tab):
    tab.evaluate("""
      window.is_restored = false;
      picture.addEventListener('contextrestored', () => is_restored = true)""")
    tab.browser.send("Browser.crashGpuProcess")
    tab.wait_until("is_restored")


def the_picture_comes_back_after_each_crash(tab):
    # No headlights pass behind this end of it.
    on_the_line = [(1040, 570), (1060, 580), (1080, 590)]
    tab.draw([(200, 200), (300, 450), (400, 200)])
    for _ in range(2):
        expect_unchanged = stop_the_clock(tab, 1280, 700)
        link = tab.link()
        crash_the_gpu(tab)
        expect_unchanged("a crash")
        assert tab.link() == link

        assert not any(tab.are_clear(on_the_line))
        tab.draw([(900, 500), (1100, 600)])
        tab.catch_up()
        assert all(tab.are_clear(on_the_line))
        tab.press("z")


def canvases_in_use(tab):
    tab.call("HeapProfiler.collectGarbage")
    return tab.evaluate("canvases().length")


def it_comes_back_whichever_canvas_is_wiped(tab):
    """A browser may lose only some of them, and gives them back in any order."""
    tab.draw([(100, 100), (150, 225), (200, 100)])
    expect_unchanged = stop_the_clock(tab, 640, 440)
    count = canvases_in_use(tab)
    assert count > 1
    for i in range(count):
        tab.evaluate(f"wipe(canvases()[{i}])")
        expect_unchanged(f"wiping canvas {i}")
        assert canvases_in_use(tab) == count, "old canvases are being kept"


with open_car(first_script=STOPPABLE_CLOCK + CANVAS_LIST) as tab:
    it_comes_back_whichever_canvas_is_wiped(tab)
with open_car(1280, 700, ON_THE_GPU, STOPPABLE_CLOCK) as tab:
    the_picture_comes_back_after_each_crash(tab)
