#!/usr/bin/env node
// Checks that the game's marks are plain to see with forced colors, by taking each one away and
// comparing pictures. A page test can neither force colors nor read the screen's pixels.
import assert from "node:assert/strict"
import { withTab } from "./chromium.mjs"

// Runs in the page. It counts the pixels whose two colors have a contrast of at least 3 to 1.
async function countContrasts(pictures) {
  const [before, after] = await Promise.all(pictures.map(async picture => {
    const image = await createImageBitmap(new Blob([Uint8Array.fromBase64(picture)]))
    const pen = new OffscreenCanvas(image.width, image.height).getContext("2d")
    pen.drawImage(image, 0, 0)
    return pen.getImageData(0, 0, image.width, image.height).data
  }))

  const linear = byte => byte <= 10 ? byte / 255 / 12.92 : ((byte / 255 + 0.055) / 1.055) ** 2.4
  const light = (bytes, at) =>
    0.05 + 0.2126 * linear(bytes[at]) + 0.7152 * linear(bytes[at + 1]) + 0.0722 * linear(bytes[at + 2])

  let count = 0
  for (let at = 0; at < before.length; at += 4) {
    const ratio = light(before, at) / light(after, at)
    if (ratio >= 3 || ratio <= 1 / 3) count += 1
  }

  return count
}

// Runs in the page. It takes a mark off an element, or puts it back. A mark is a class, the
// attribute aria-pressed, or the whole element.
function setMark(selector, mark, isOn) {
  const element = isOn ? window.unmarked : document.querySelector(selector)
  window.unmarked = element
  if (mark === "whole") element.style.visibility = isOn ? "" : "hidden"
  else if (mark === "aria-pressed") element.ariaPressed = isOn
  else element.classList.toggle(mark, isOn)
}

const faults = []

// A mark is plain if it stands out by as many pixels as a thin line half way round its element.
async function expectPlain(tab, theme, selector, mark) {
  const { x, y, width, height } =
    await tab.run(it => document.querySelector(it).getBoundingClientRect().toJSON(), selector)
  const clip = { x: x - 8, y: y - 8, width: width + 16, height: height + 16, scale: 1 }
  const picture = async () => {
    await tab.run(() => document.getAnimations().forEach(animation => animation.cancel()))
    return (await tab.call("Page.captureScreenshot", { clip })).data
  }

  const marked = await picture()
  await tab.run(setMark, selector, mark, false)
  const count = await tab.run(countContrasts, [marked, await picture()])
  await tab.run(setMark, selector, mark, true)
  if (count < width + height) faults.push(`${theme}: ${selector} (${mark}) shows by ${count} pixels`)
}

for (const theme of ["light", "dark"]) {
  await withTab(async tab => {
    const check = (selector, mark) => expectPlain(tab, theme, selector, mark)
    await tab.call("Emulation.setEmulatedMedia", {
      features: [
        { name: "forced-colors", value: "active" },
        { name: "prefers-color-scheme", value: theme },
      ],
    })

    await tab.open({ seed: 1, earlier_winners: ["you", "basement"] })
    await tab.send("Hairpin", 103)
    await tab.skipLap()
    await tab.click(".bell")
    await tab.click(".porter button")
    await tab.waitFor("#room-203.drafted")
    assert.deepEqual(await tab.texts(".risk strong"), ["50% risk"])
    assert.deepEqual(await tab.texts(".exposed"), ["21%", "12%", "11%", "7%"])

    for (const side of [".you", ".basement"]) {
      await check(`${side} .won`, "won")
      await check(`${side} i:not(.won)`, "whole")
    }

    await check(".exposed", "exposed")
    await check("#room-403.warm", "warm")
  })
}

assert.deepEqual(faults, [])
