#!/usr/bin/env node
// The page in forced colors, as Windows' contrast themes set them. A mark needs a contrast of 3, and
// words need 4.5.
import assert from "node:assert/strict"
import { readFileSync } from "node:fs"
import { run_tests } from "./support/browser.mjs"
import { contrast, in_forced_colors, measure } from "./support/sight.mjs"

const won_february = readFileSync("site/src/golden/won_february.json", "utf8")
const february_after = days => won_february.replace(`"days_played":28`, `"days_played":${days}`)

async function seen(browser, selector) {
  return (await measure(browser, selector)).filter(mark => mark.contrast >= 3)
}

async function the_timeline_is_drawn(browser) {
  await browser.open()

  // A blank bar would otherwise count as seen, for the lines that it covers.
  await browser.run(() => document.querySelector(".layer").style.opacity = "0")
  const bars = await seen(browser, ".bar")
  assert.equal(bars.length, 32, `${bars.length} rows have a bar`)

  const chain = ["gather_down", "stuff_pillows", "inspect_pillows", "make_bed", "evict_monsters", "draw_curtains"]
  const others = bars.filter(bar => !chain.includes(bar.row))
  for (const bar of bars.filter(bar => chain.includes(bar.row))) {
    assert.ok(others.every(other => contrast(bar.middle, other.middle) >= 3), `${bar.row} doesn't stand out`)
  }

  const with_time_to_spare = await seen(browser, ".chore:not(.critical) .slack")
  assert.deepEqual(with_time_to_spare.map(slack => slack.row), others.map(bar => bar.row))

  const servants = await seen(browser, ".chore .servant")
  const crew = row => servants.filter(servant => servant.row === row).length
  assert.deepEqual([servants.length, crew("inspect_pillows"), crew("catch_king")], [50, 1, 3])
  const [name] = await measure(browser, "#inspect_pillows .name")
  assert.ok(name.contrast >= 4.5, "the selected row's name is faint")

  await browser.store({ reign: february_after(27) })
  await browser.open()
  for (const [selector, count] of [["#inspect_pillows .seal", 3], ["#make_bed .paperwork", 1], [".wait.tape", 3], [".legend i", 6]]) {
    assert.equal((await seen(browser, selector)).length, count, `${selector} can't be seen`)
  }
}

await run_tests(["dark", "light"].map(scheme => async () => {
  await the_timeline_is_drawn(await in_forced_colors(scheme))
}))
