#!/usr/bin/env python3
"""Every button and alert can be read, and so can "Not saved", on each screen of a full device."""
import sys

sys.dont_write_bytecode = True
from support.chromium import open_tab, send

FILL_THE_DEVICE = """
for (let size = 1 << 23; size >= 1; size >>= 1) {
  try { localStorage.fill = (localStorage.fill ?? "") + "x".repeat(size) } catch {}
}"""

# Gives each text with its contrast, as WCAG works that out.
CONTRASTS = """{
  const pixel = new OffscreenCanvas(1, 1).getContext("2d")
  const luminance = layers => {
    for (const color of ["white", ...layers]) { pixel.fillStyle = color; pixel.fillRect(0, 0, 1, 1) }
    const [r, g, b] = [...pixel.getImageData(0, 0, 1, 1).data]
      .map(part => part / 255).map(part => part <= .04045 ? part / 12.92 : ((part + .055) / 1.055) ** 2.4)
    return .2126 * r + .7152 * g + .0722 * b + .05
  }
  const behind = it => it ? [...behind(it.parentElement), getComputedStyle(it).backgroundColor] : []
  const has_words = it => [...it.childNodes].some(node => node.data?.trim() && node instanceof Text)

  ;[...document.querySelectorAll("button:enabled, [role=alert], [role=alert] *, .unsaved")]
    .filter(it => it.checkVisibility() && has_words(it))
    .map(it => {
      const ratio = luminance([...behind(it), getComputedStyle(it).color]) / luminance(behind(it))
      return [it.innerText, Math.max(ratio, 1 / ratio)]
    })
}"""

with open_tab() as tab:
    for scheme in ["light", "dark"]:
        tab.call("Emulation.setEmulatedMedia", features=[{"name": "prefers-color-scheme", "value": scheme}])
        for moves, screen in [
            ([send("quad", "D3")], ".controls"),
            ([send("bulldozer", "D3"), send("digger", "C2")], ".receipt"),
            (["abandon"], ".till"),
            (["abandon", "move_on"] * 4 + ["abandon"], ".ending"),
        ]:
            tab.open(moves)
            tab.run(FILL_THE_DEVICE)
            tab.click(".lever")
            tab.wait_for(screen)
            tab.wait_for("[role=alert] button, [role=alert] + button")
            contrasts = tab.run(CONTRASTS)
            assert "Dismiss" in dict(contrasts), contrasts
            too_faint = [(text, round(ratio, 1)) for text, ratio in contrasts if ratio < 4.5]
            assert not too_faint, f"at {screen}, on a {scheme} device: {too_faint}"
