#!/usr/bin/env python3
"""Restarts Chromium's GPU process under the page, which wipes its canvases. No page test can."""

import base64
import json
import os
import pathlib
import sys

sys.dont_write_bytecode = True
from chromium import PROGRAM, Browser, wait_for

# A thumbnail's pixels are read off a copy, since reading a canvas would take it off the GPU.
HELPERS = """
window.thumbnail = image => {
  const pen = new OffscreenCanvas(96, 48).getContext("2d", { willReadFrequently: true });
  pen.drawImage(image, 0, 0, 96, 48);
  return [...pen.getImageData(0, 0, 96, 48).data];
};
window.resets = 0;
addEventListener("contextlost", () => resets++, true);
"""

SAVE_BUTTON = "[...document.querySelectorAll('button.primary')].at(-1)"
REFUSAL = "This browser couldn't make the picture into a file."

FINISHED_112 = {
    "reel": {"length": "short", "number": 112},
    "pins": [True, True, True],
    "seams": {
        "list": [[199, 199, 199, 84, 84, 239, 239, 239, 38], [217, 217, 43, 43, 43, 245, 245, 245, 92]],
    },
}


def are_alike(old, new):
    """Whether two lists of thumbnails differ by no more than the edges of their shapes might."""
    return len(old) == len(new) and all(
        sum(abs(a - b) > 40 for a, b in zip(one, other)) < 20 for one, other in zip(old, new))


def canvases(tab):
    return tab.run("[...document.querySelectorAll('canvas')].map(thumbnail)")


def settled_canvases(tab, count):
    def look():
        first = canvases(tab)
        tab.run("new Promise(done => setTimeout(done, 400))")
        return len(first) == count and all(map(any, first)) and canvases(tab) == first and first

    return wait_for(f"{count} canvases to be painted", look)


def reset_graphics(tab):
    tab.run("resets = 0")
    tab.browser.call("Browser.crashGpuProcess")
    wait_for("the canvases to be wiped", lambda: tab.run("resets"))


def expect_recovery(tab, stage, count):
    before = settled_canvases(tab, count)
    reset_graphics(tab)
    wait_for(f"{stage} to come back", lambda: are_alike(before, canvases(tab)))


def saved_files(tab):
    return set(pathlib.Path(tab.browser.folder).glob("downloads/*.png"))


def take_file(tab):
    """A thumbnail of the file that has been saved, which is then deleted."""
    [file] = wait_for("the file", lambda: saved_files(tab))
    encoded = base64.b64encode(file.read_bytes()).decode()
    file.unlink()
    png = f"new Blob([Uint8Array.from(atob('{encoded}'), it => it.charCodeAt(0))])"
    return [tab.run(f"createImageBitmap({png}).then(thumbnail)")]


def save(tab):
    tab.click("Save the picture")
    return take_file(tab)


def expect_sound_files(tab, file):
    """Saves as the canvases are lost, as they come back blank, and once they've been painted."""
    for event in ["contextlost", "contextrestored"]:
        before = canvases(tab)
        tab.run(f"addEventListener('{event}', () => {SAVE_BUTTON}.click(), {{ capture: true, once: true }})")
        reset_graphics(tab)
        wait_for("a file or a refusal", lambda: saved_files(tab) or tab.shows(REFUSAL))
        if not tab.shows(REFUSAL):
            assert are_alike(file, take_file(tab)), f"a bad file was saved at {event}"
        wait_for("the picture to come back", lambda: are_alike(before, canvases(tab)))
        tab.run("document.querySelector('.toast button')?.click()")
        wait_for("the refusal to go", lambda: not tab.shows(REFUSAL))
        assert not saved_files(tab), "a file was refused, and yet saved"
    assert are_alike(file, save(tab)), "the file has changed"


def check_finished_film(tab):
    tab.visit("/?film=short-112")
    settled_canvases(tab, 1)
    file = save(tab)
    expect_sound_files(tab, file)
    tab.click("Album")
    expect_recovery(tab, "the album", 2)
    tab.click("Picture 1 of Short no. 112")
    settled_canvases(tab, 3)
    expect_sound_files(tab, file)
    for label in ["Back to the album", "Close the album", "Cut it again"]:
        tab.click(label)
    expect_recovery(tab, "the seams and the roll call", 7)


def check_new_film(tab):
    tab.visit("/?film=short-26")
    tab.click("Pause")
    expect_recovery(tab, "the paused film", 1)
    tab.click("Take the frames")
    expect_recovery(tab, "the frames and their strip", 4)


def main():
    if not PROGRAM:
        pathlib.Path(os.environ["SKIP_FILE"]).write_text("There's no Chromium.")
        return

    with Browser() as browser:
        browser.call("Browser.setDownloadBehavior", behavior="allow",
                     downloadPath=f"{browser.folder}/downloads")
        tab = browser.open_tab()
        tab.call("Page.enable")
        tab.call("Page.addScriptToEvaluateOnNewDocument", source=HELPERS)
        tab.visit("/licenses.txt")
        tab.run(f"localStorage.shelf = {json.dumps(json.dumps({'films': [FINISHED_112]}))}")
        check_finished_film(tab)
        check_new_film(tab)


main()
