#!/usr/bin/env node
// Checks that the porter comes when the connection goes bad after the page has loaded. A page test
// has no real worker, and so no script to wait for.
import assert from "node:assert/strict"
import { setTimeout as sleep } from "node:timers/promises"
import { withTab } from "./chromium.mjs"

async function expectList(tab, size, callsLeft) {
  const start = Date.now()
  await tab.click(".bell")
  await tab.waitFor(".porter li")
  const time = Date.now() - start
  assert.ok(time < 5000, `the list took ${time} ms`)
  assert.equal((await tab.texts(".porter li")).length, size)
  assert.deepEqual(await tab.texts("#calls-left"), [callsLeft])
}

// Each gets a script's response, its body and how many were asked for before it. It may return a
// way to finish the answer, much too late.
const connections = {
  silent: (response, body) => () => response.end(body),
  "stalled half way": (response, body) => {
    response.write(body.subarray(0, body.length / 2))
    return () => response.end(body.subarray(body.length / 2))
  },
  "cut off late": response => () => response.destroy(),
  "cut off at once": response => void response.destroy(),
  "a sign-in page": response => void response.setHeader("content-type", "text/html").end("Hello"),
  "silent after one answer": (response, body, earlier) => void (earlier || response.end(body)),
  slow: (response, body) => void setTimeout(() => response.end(body), 1000),
}

for (const [name, connection] of Object.entries(connections)) {
  await withTab(async tab => {
    const unfinished = []
    let asked = 0
    await tab.open({ seed: 1 })
    tab.connection = (response, body) => {
      if (response.req.url.endsWith(".js")) unfinished.push(connection(response, body, asked++))
    }

    await expectList(tab, 10, "1 call left")
    assert.ok(asked > 0, "ringing asked for no script, so this tested nothing")

    const state = () => tab.run(() => [document.body.innerText, localStorage.night, scrollY])
    await tab.click(".porter button")
    const picked = await state()
    for (const finish of unfinished.splice(0)) finish?.()
    await sleep(1500)
    assert.deepEqual(await state(), picked)

    await tab.send("Hairpin", 103)
    await tab.skipLap()
    await expectList(tab, 15, "0 calls left")
  }).catch(error => {
    console.error(`${name}: ${error.message}`)
    process.exitCode = 1
  })
}
