#!/usr/bin/env python3
"""With forced colors, dark or light, the puzzle is as easy to read as it is without them."""
import json
import os
import sys

sys.dont_write_bytecode = True
from chromium import Browser, Tab, serving

# Gives each match that shows its contrast ratio and its mean brightness, from a screenshot's pixels.
MEASURE = """async (png, selector) => {
  const bitmap = await createImageBitmap(new Blob([Uint8Array.from(atob(png), it => it.charCodeAt())]));
  const pen = new OffscreenCanvas(bitmap.width, bitmap.height).getContext('2d');
  pen.drawImage(bitmap, 0, 0);
  const top = document.querySelector('dialog[open]') ?? document;
  return [...top.querySelectorAll(selector)].flatMap(element => {
    const box = element.getBoundingClientRect();
    if (!element.checkVisibility({visibilityProperty: true}) || box.width < 3) return [];
    const pixels = pen.getImageData(box.x + 1, box.y + 1, box.width - 2, box.height - 2).data;
    let darkest = 1, lightest = 0, sum = 0;
    for (let at = 0; at < pixels.length; at += 4) {
      const shade = (0.21 * pixels[at] + 0.72 * pixels[at + 1] + 0.07 * pixels[at + 2]) / 255;
      [darkest, lightest, sum] = [Math.min(darkest, shade), Math.max(lightest, shade), sum + shade];
    }
    return [{
      name: `${element.tagName} ${element.classList} ${element.textContent.slice(0, 20)}`,
      contrast: (lightest ** 2.2 + 0.05) / (darkest ** 2.2 + 0.05),
      brightness: sum / (pixels.length / 4),
    }];
  });
}"""

TEXTS = "text, :is(h1, h2, p, span, strong, small, footer):not(.sr-only, :empty)"

# A picture mustn't turn into its negative, so each of these has to keep its brightness too.
DRAWINGS = ".board, .board > path, .thumbnail, .sheet, .swatch"

# This is what WCAG asks of text. A faded clue has less, with or without forced colors.
GOOD_CONTRAST = 4.5


def measure(tab, selector, scheme, forced, media):
    features = {"prefers-color-scheme": scheme, "forced-colors": forced}
    tab.call(
        "Emulation.setEmulatedMedia",
        media=media,
        features=[{"name": name, "value": value} for name, value in features.items()],
    )
    tab.run("new Promise(done => requestAnimationFrame(() => requestAnimationFrame(done)))")
    tab.run("document.getAnimations().forEach(it => it.finish())")
    png = tab.call("Page.captureScreenshot")["data"]
    found = tab.run(f"({MEASURE})({json.dumps(png)}, {json.dumps(selector)})")
    assert found, f"nothing matches {selector}"
    return found


def compare(tab, selector, scheme, media):
    plain, forced = (measure(tab, selector, scheme, it, media) for it in ["none", "active"])
    return zip(plain, forced, strict=True)


def faults_on(tab, screen, media="screen"):
    for scheme in ["dark", "light"]:
        for plain, forced in compare(tab, TEXTS, scheme, media):
            if forced["contrast"] < 0.8 * min(plain["contrast"], GOOD_CONTRAST):
                yield f"{screen}, {scheme}: {plain['name']} has a contrast of {forced['contrast']:.1f}"
        for plain, forced in compare(tab, DRAWINGS, scheme, media):
            if abs(forced["brightness"] - plain["brightness"]) > 0.05:
                yield f"{screen}, {scheme}: {plain['name']} has a brightness of {forced['brightness']:.2f}"


def find_faults(tab):
    tab.call("Emulation.setDeviceMetricsOverride", width=1280, height=2000, deviceScaleFactor=1, mobile=False)

    # The teacup gets a blank given and a filled one, and still has shaded cells.
    tab.click("Give")
    tab.run("document.querySelector('.surface').focus()")
    for key in [" "] + ["ArrowRight"] * 4 + [" "]:
        tab.press(key)
    tab.wait_until("document.querySelector('.givens').innerText.includes('2 givens')")
    tab.wait_until("document.querySelector('.pin') && !document.querySelector('.pin.faded')")
    yield from faults_on(tab, "Paint")

    tab.click("Watch it solve")
    tab.wait_until("document.querySelector('.step')")
    tab.run("[...document.querySelectorAll('.step')].at(-1).click()")
    yield from faults_on(tab, "Watch it solve")

    for screen in ["Try it", "Print"]:
        tab.click(screen)
        yield from faults_on(tab, screen)

    yield from faults_on(tab, "On paper", media="print")
    tab.click("Pictures")
    yield from faults_on(tab, "Pictures")


with serving(os.environ["SITE"]) as address, Browser() as browser:
    faults = list(find_faults(Tab(browser, address)))
sys.exit("\n".join(faults) if faults else 0)
