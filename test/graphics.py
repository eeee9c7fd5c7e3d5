"""Resets the browser's graphics, and compares the picture before and after."""
import time


def picture(tab):
    """The canvas's colors, in patches that are too coarse to show how an edge was smoothed."""
    return tab.run("""{
        const copy = new OffscreenCanvas(40, 40).getContext('2d', { willReadFrequently: true })
        copy.imageSmoothingQuality = 'high'
        copy.drawImage(document.querySelector('canvas'), 0, 0, 40, 40);
        [...copy.getImageData(0, 0, 40, 40).data]
    }""")


def settled_picture(tab):
    tab.frames(2)
    time.sleep(0.7)
    tab.frames(2)
    return picture(tab)


def expect_picture(seen, wanted):
    worst = max(abs(one - other) for one, other in zip(seen, wanted))
    assert worst <= 16, f"a patch of the picture is out by {worst} of 255"


def reset_graphics(tab, meanwhile=lambda tab: None):
    """Returns two frames after the browser has restored the canvas, which takes it half a second."""
    tab.run("""window.lost = window.restored = false
        document.querySelector('canvas').oncontextlost = () => { lost = true }
        document.querySelector('canvas').oncontextrestored = () => { restored = true }; 0""")
    tab.ask_browser("Browser.crashGpuProcess")
    tab.wait_until("lost")
    meanwhile(tab)
    tab.wait_until("restored")
    tab.frames(2)
