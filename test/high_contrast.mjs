#!/usr/bin/env node
// Checks that the game's marks are plain to see with forced colors, by taking each one away and
// comparing pictures. A page test can neither force colors nor read the screen's pixels.
import assert from "node:assert/strict"
import { readFileSync, readdirSync } from "node:fs"
import { withTab } from "./chromium.mjs"

// Every class that a view switches on and off is a mark, so a new one has to be shown here too.
const switched = readdirSync("site/src", { recursive: true })
  .filter(file => file.endsWith(".stet"))
  .map(file => readFileSync(`site/src/${file}`, "utf8"))
  .flatMap(source => source.match(/(?<=\bclass\.)[\w-]+(?==)/g) ?? [])

const scenery = ["alternate", "shifty", "spinning"]
const saidInWords = ["exact", "pink", "ruled-out", "yours"]
const marks = [...new Set(switched), "aria-pressed"]
  .filter(mark => !scenery.includes(mark) && !saidInWords.includes(mark))

// A refused room's ring replaces a drafted one's, which replaces a penciled one's. The tray's
// report gives a refusal in words.
const selectors = {
  "aria-pressed": "[aria-pressed=true]:not(.drafted)",
  drafted: ".drafted:not(.refused)",
  refused: ".refused:not(.report)",
}

// Runs in the page. It narrows a selector to one for each kind of parent that its matches have.
function kindsOf(selector) {
  const front = document.querySelector("dialog") ? "dialog" : "main"
  const parents = [...document.querySelectorAll(`${front} ${selector}`)]
    .map(({ parentElement: parent }) => [parent.localName, ...parent.classList].join("."))
  return [...new Set(parents)].map(parent => `${front} ${parent} > ${selector}`)
}

// Runs in the page. It counts the pixels whose two colors have a contrast of at least 3 to 1.
async function countContrasts(pictures) {
  const [before, after] = await Promise.all(pictures.map(async picture => {
    const image = await createImageBitmap(new Blob([Uint8Array.fromBase64(picture)]))
    const pen = new OffscreenCanvas(image.width, image.height).getContext("2d")
    pen.drawImage(image, 0, 0)
    return pen.getImageData(0, 0, image.width, image.height).data
  }))

  const linear = byte => byte <= 10 ? byte / 255 / 12.92 : ((byte / 255 + 0.055) / 1.055) ** 2.4
  const light = (bytes, at) => [0.2126, 0.7152, 0.0722]
    .reduce((sum, share, hue) => sum + share * linear(bytes[at + hue]), 0.05)

  let count = 0
  for (let at = 0; at < before.length; at += 4) {
    const ratio = light(before, at) / light(after, at)
    if (ratio >= 3 || ratio <= 1 / 3) count += 1
  }

  return count
}

// Runs in the page. It takes a mark off an element, or puts it back. A mark is a class, the
// attribute aria-pressed, or the whole element.
function setMark(selector, mark, isOn) {
  const element = isOn ? window.unmarked : document.querySelector(selector)
  window.unmarked = element
  if (mark === "whole") element.style.visibility = isOn ? "" : "hidden"
  else if (mark === "aria-pressed") element.ariaPressed = isOn
  else element.classList.toggle(mark, isOn)
}

const faults = new Set()

// A mark is plain if it stands out by as many pixels as a thin line half way round its element.
async function expectPlain(tab, theme, selector, mark) {
  const { x, y, width, height } = await tab.box(selector)
  const clip = { x: x - 8, y: y - 8, width: width + 16, height: height + 16, scale: 1 }
  const picture = async () => {
    await tab.run(() => document.getAnimations().forEach(animation => animation.cancel()))
    return (await tab.call("Page.captureScreenshot", { clip })).data
  }

  const marked = await picture()
  await tab.run(setMark, selector, mark, false)
  const count = await tab.run(countContrasts, [marked, await picture()])
  await tab.run(setMark, selector, mark, true)
  if (count < width + height) faults.add(`${theme}: ${mark} isn't plain on ${selector}`)
}

for (const theme of ["light", "dark"]) {
  await withTab(async tab => {
    const check = (selector, mark) => expectPlain(tab, theme, selector, mark)
    const unseen = new Set(marks)
    const checkAll = async () => {
      for (const mark of marks) {
        for (const selector of await tab.run(kindsOf, selectors[mark] ?? `.${mark}`)) {
          await check(selector, mark)
          unseen.delete(mark)
        }
      }
    }

    await tab.call("Emulation.setEmulatedMedia", {
      features: [
        { name: "forced-colors", value: "active" },
        { name: "prefers-color-scheme", value: theme },
      ],
    })

    await tab.open({ seed: 1, earlier_winners: ["you", "basement"] })
    await tab.send("Hairpin", 103)
    await tab.skipLap()
    await tab.click(".bell")
    await tab.click(".porter button")
    await tab.waitFor("#room-203.drafted")
    assert.deepEqual(await tab.texts(".risk strong"), ["50% risk"])
    assert.deepEqual(await tab.texts(".exposed"), ["21%", "12%", "11%", "7%"])
    assert.equal((await tab.texts("#room-403.warm")).length, 1)

    await tab.click("[aria-label=Sound]")
    await checkAll()

    // What vanishes when it's marked, or isn't there until it's marked, would pass those checks.
    const always = [".you i:not(.won)", ".basement i:not(.won)", "nav [aria-pressed=true]"]
    for (const selector of always) await check(selector, "whole")

    // Pointing at a room drafts a move there, which the warm one refuses.
    for (const room of [101, 403]) {
      await tab.hover(`#room-${room}`)
      await tab.waitFor(`#room-${room}.drafted`)
      await checkAll()
    }

    // This round is won on the lap that puts out the fourth floor's lights.
    await tab.hover("h1")
    await tab.open({ seed: 1 })
    await tab.send("Hairpin", 103)
    await tab.skipLap()
    await tab.send("Hairpin", 101)
    await tab.waitFor("dialog")
    await checkAll()
    await tab.run(() => document.querySelector("dialog").requestClose())
    await tab.waitFor(".tray > .primary")
    await checkAll()
    assert.deepEqual([...unseen], [])
  })
}

for (const fault of faults) console.error(fault)
assert.equal(faults.size, 0)
