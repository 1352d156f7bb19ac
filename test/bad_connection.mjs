#!/usr/bin/env node
// Checks that the porter comes when the connection goes bad after the page has loaded. A page test
// has no real worker, and so no script to wait for.
import assert from "node:assert/strict"
import { withTab } from "./chromium.mjs"

async function expectList(tab, size, callsLeft) {
  const start = Date.now()
  await tab.click(".bell")
  await tab.waitFor(".porter li")
  const time = Date.now() - start
  assert.ok(time < 5000, `the list took ${time} ms`)
  assert.equal((await tab.texts(".porter li")).length, size)
  assert.deepEqual(await tab.texts("#calls-left"), [callsLeft])
}

await withTab(async tab => {
  await tab.open({ seed: 1 })
  tab.connection = () => {}
  await expectList(tab, 10, "1 call left")
})
