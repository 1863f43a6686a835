#!/usr/bin/env node
// Whatever was done five seconds before the browser is killed comes back.
import { Browser, run_tests, sleep } from "./support/browser.mjs"
import { february_after } from "./support/saves.mjs"

const status = "#month, #day, #cookies, #nap, .damaged"
const februarys_record = "label:has([value=february]) small"

async function play_days(browser, days) {
  for (let presses = 0; presses < days * 3; presses++) await browser.click("#advance")
}

async function crash(browser) {
  await sleep(5000)
  await browser.kill()
  await browser.launch()
}

// Chromium writes its first change to disk within seconds, and then waits for up to a minute.
async function crash_on_day_10() {
  const browser = await Browser.start()
  await browser.open()
  await play_days(browser, 1)
  await sleep(7000)
  await play_days(browser, 8)
  await crash(browser)
  return browser
}

async function days_come_back() {
  const browser = await crash_on_day_10()
  await browser.open()
  await browser.expect(status, "January | 10 of 30 | 286 | 1:25")
}

// The page opens on the month as the crash left it, and a quick player can act on that.
async function a_hasty_move_gives_way() {
  const browser = await crash_on_day_10()
  const press_at_once = () => new MutationObserver((_, observer) => {
    if (!document.querySelector("#advance")) return
    observer.disconnect()
    window.day_of_move = document.querySelector("#day").textContent
    document.querySelector("#advance").click()
  }).observe(document, { childList: true, subtree: true })

  await browser.send("Page.enable")
  const script = await browser.send("Page.addScriptToEvaluateOnNewDocument", { source: `(${press_at_once})()` })
  await browser.open()

  // If the crash happened to take nothing, the move was a fair one.
  const is_hasty = await browser.run(() => window.day_of_move) !== "10 of 30"
  await browser.send("Page.removeScriptToEvaluateOnNewDocument", script)
  await sleep(2000)
  await browser.open()
  await browser.expect("#day, .damaged", is_hasty ? "10 of 30" : "11 of 30")
}

async function a_win_and_a_new_month_come_back() {
  const browser = await Browser.start({ reign: february_after(27) })
  await browser.open()
  await browser.expect(status, "February | 28 of 30 | 75 | 6:17")
  await sleep(7000)
  await browser.click("#advance")
  await browser.click("#advance")
  await browser.expect(".ending h2", "Supper is served!")
  await crash(browser)

  await browser.open()
  await browser.expect("#cookies, .damaged, .ending h2", "392 | Supper is served!")
  await browser.click("#advance")
  await browser.expect(februarys_record, "Supper on day 28")
  await browser.click("[value=march]")
  await browser.click(".answers .primary")
  await crash(browser)

  await browser.open()
  await browser.expect("#month, #day, #cookies, .damaged", "March | 1 of 30 | 50")
  await browser.click("[aria-label='Start over']")
  await browser.expect(februarys_record, "Supper on day 28")
}

// There's room for the save, but not always for its backup.
async function an_old_backup_undoes_nothing() {
  const browser = await Browser.start()
  for (let room = 50; room <= 170; room += 30) {
    await browser.store({ filler: "", reign: `{"days_played":8}` })
    await browser.open()
    await play_days(browser, 1)
    await browser.run(room => {
      for (let step = 1 << 23; step >= 1; step >>= 1) {
        try { localStorage.filler += "x".repeat(step) } catch {}
      }

      localStorage.filler = localStorage.filler.slice(room)
    }, room)

    await browser.click("#fuss")
    await play_days(browser, 1)
    await browser.open()
    await browser.expect("#day", "11 of 30")
  }
}

await run_tests([days_come_back, a_hasty_move_gives_way, a_win_and_a_new_month_come_back, an_old_backup_undoes_nothing])
