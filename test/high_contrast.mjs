#!/usr/bin/env node
// The page in forced colors, as Windows' contrast themes set them. A mark needs a contrast of 3, and
// words need 4.5.
import assert from "node:assert/strict"
import { run_tests } from "./support/browser.mjs"
import { february_after } from "./support/saves.mjs"
import { contrast, in_forced_colors, measure_marks, measure_words } from "./support/sight.mjs"

async function seen(browser, selector) {
  return (await measure_marks(browser, selector)).filter(mark => mark.contrast >= 3)
}

async function the_timeline_is_drawn(browser) {
  await browser.open()

  // A blank bar would otherwise count as seen, for the lines that it covers.
  await browser.run(() => document.querySelector(".layer").style.opacity = "0")
  const bars = await seen(browser, ".bar")
  assert.equal(bars.length, 32, `${bars.length} rows have a bar`)

  const chain = ["gather_down", "stuff_pillows", "inspect_pillows", "make_bed", "evict_monsters", "draw_curtains"]
  const others = bars.filter(bar => !chain.includes(bar.row))
  for (const bar of bars.filter(bar => chain.includes(bar.row))) {
    assert.ok(others.every(other => contrast(bar.middle, other.middle) >= 3), `${bar.row} doesn't stand out`)
  }

  const with_time_to_spare = await seen(browser, ".chore:not(.critical) .time-to-spare")
  assert.deepEqual(with_time_to_spare.map(mark => mark.row), others.map(bar => bar.row))

  const servants = await seen(browser, ".chore .servant")
  const crew = row => servants.filter(servant => servant.row === row).length
  assert.deepEqual([servants.length, crew("inspect_pillows"), crew("catch_king")], [50, 1, 3])
  const [name] = await measure_words(browser, "#inspect_pillows .name")
  assert.ok(name.contrast >= 4.5, "the selected row's name is faint")

  await browser.store({ reign: february_after(27) })
  await browser.open()
  for (const [selector, count] of [["#inspect_pillows .seal", 3], ["#make_bed .paperwork", 1], [".wait.tape", 3], [".legend i", 6]]) {
    assert.equal((await seen(browser, selector)).length, count, `${selector} can't be seen`)
  }
}

// A mark is any element that takes up room and has no text, but for icons and the palace's picture,
// which keeps its own colors. Returns a selector for each kind.
function kinds_of_mark(within) {
  return [...document.querySelectorAll(`:is(${within}) :not(#palace *, svg:not(.month, .layer *), svg *:not(.month *, .layer *))`)]
    .filter(element => !element.textContent && element.getBoundingClientRect().width + element.getBoundingClientRect().height > 0)
    .filter(element => !element.closest(".toasts, .sr-only"))
    .map(element => element.hasAttribute("class") ? `[class="${element.getAttribute("class")}"]` : element.tagName)
}

// Each has a save, what to press, and the part of the page that's new.
const screens = [
  [february_after(27), ["#red-tape"], ".page"],
  [february_after(24), [], ".damaged, .status-bar, aside"],
  [february_after(24), ["#advance", "#advance"], "h1, .speech, aside"],
  [february_after(28), [], ".status-bar, aside"],
  [february_after(27), ["[role=tab]:nth-child(3)"], "aside"],
  [`{"days_played":1,"decrees":[{"day":1,"decree":{"fuss":"make_bed"}}]}`, ["[role=tab]:nth-child(2)"], "aside"],
  [`{}`, ["#red-tape", "#draw_curtains"], "dialog"],
  [`{}`, ["[aria-label='Start over']"], "dialog"],
  [`{}`, ["[aria-label='How to play']"], "dialog"],
]

async function everything_can_be_seen(browser) {
  const faint = new Set(), kinds = new Set()
  for (const [reign, presses, within] of screens) {
    await browser.store({ reign })
    await browser.open()
    for (const selector of presses) await browser.click(selector)
    for (const word of await measure_words(browser, within)) {
      if (word.contrast < 4.5) faint.add(`"${word.text}"`)
    }

    for (const kind of await browser.run(kinds_of_mark, within)) {
      if (!kinds.has(kind) && (await seen(browser, `:is(${within}) ${kind}`)).length === 0) faint.add(kind)
      kinds.add(kind)
    }
  }

  assert.ok(faint.size === 0, `These can't be seen: ${[...faint].join(", ")}`)
}

await run_tests(["dark", "light"].flatMap(scheme =>
  [the_timeline_is_drawn, everything_can_be_seen].map(test => async () => test(await in_forced_colors(scheme)))
))
