#!/usr/bin/env node
// A scene's tab can't triple-click, so this does that in Chromium, on the built server's "Mark and
// hide". It's skipped if there's no Chromium. src/hiding.tests has the other ways to select.
import assert from "node:assert/strict"
import { spawn, spawnSync } from "node:child_process"
import { mkdtempSync, rmSync, writeFileSync } from "node:fs"
import { tmpdir } from "node:os"
import { setTimeout as sleep } from "node:timers/promises"

const { PROGRAM, URL, CHROME_PATH, SKIP_FILE } = process.env
const chromium = [CHROME_PATH, "chromium", "chromium-browser", "google-chrome"]
  .find(name => name && spawnSync(name, ["--version"]).status === 0)
if (!chromium) {
  writeFileSync(SKIP_FILE, "There's no Chromium.")
  process.exit(0)
}

const folder = mkdtempSync(`${tmpdir()}/triple-click-`), password = "a-long-password"
const server = spawn(PROGRAM, {
  env: { ...process.env, DATA: `${folder}/data`, SMTP: "log", ADMIN_EMAIL: "mo@example.com", ADMIN_PASSWORD: password },
  timeout: 180_000,
})
const browser = spawn(
  chromium,
  ["--headless", "--no-sandbox", "--remote-debugging-pipe", "--window-size=1280,800", `--user-data-dir=${folder}/browser`],
  { stdio: ["ignore", "ignore", "ignore", "pipe", "pipe"], timeout: 180_000 },
)
const endings = [server, browser].map(child => new Promise(resolve => child.on("close", resolve)))

let log = "", unread = "", lastId = 0, sessionId
const answers = new Map()
for (const output of [server.stdout, server.stderr]) output.on("data", text => log += text)
browser.stdio[4].setEncoding("utf8").on("data", text => {
  const messages = (unread + text).split("\0")
  unread = messages.pop()
  for (const message of messages.map(it => JSON.parse(it))) answers.set(message.id, message)
})

// Returns the first answer that's true, or else nothing.
async function waitFor(ask) {
  for (const end = Date.now() + 30_000; Date.now() < end; await sleep(10)) {
    const answer = await ask()
    if (answer) return answer
  }
}

async function command(method, params) {
  const id = ++lastId
  browser.stdio[3].write(JSON.stringify({ id, method, params, sessionId }) + "\0")
  return (await waitFor(() => answers.get(id)) ?? assert.fail(`no answer to ${method}`)).result
}

async function evaluate(expression) {
  return (await command("Runtime.evaluate", { expression, returnByValue: true }))?.result.value
}

async function call(route, body, cookie = "") {
  const headers = { "content-type": "application/json", cookie }
  const reply = await fetch(`${URL}/_calls/${route}`, { method: "POST", headers, body: JSON.stringify(body) })
  assert.equal(reply.status, 200, await reply.clone().text())
  return reply
}

const cookiesOf = reply => reply.headers.getSetCookie().map(line => line.split(";")[0])

// The server draws the screen, and its buttons only work once the page's script has come.
const isScriptRunning = () => evaluate(`{
  const rule = document.querySelector("[aria-label='House rules'] button")
  rule.click()
  rule.ariaPressed === "true"
}`)

// Triple-clicks the first word of one of the post's lines, and checks what "Phrase" gets.
async function expectLine(postId, lines, index, { isBeforeScript = false } = {}) {
  const address = `${URL}/posts/${postId}/hide?visit=${lastId}`
  if (isBeforeScript) await command("Fetch.enable", { patterns: [{ resourceType: "Script" }] })
  await command("Page.navigate", { url: address })
  const { x, y } = await waitFor(() => evaluate(`{
    const box = document.querySelector(".marked-text p:not(.title)").getBoundingClientRect()
    location.href === "${address}" && { x: box.x + 10, y: box.y + box.height * ${(index + 0.5) / lines.length} }
  }`))
  if (!isBeforeScript) assert(await waitFor(isScriptRunning))
  for (const clickCount of [1, 2, 3]) {
    for (const type of ["mousePressed", "mouseReleased"]) {
      await command("Input.dispatchMouseEvent", { type, x, y, button: "left", clickCount })
    }
  }

  if (isBeforeScript) {
    assert(!await isScriptRunning() && !await isScriptRunning())
    await command("Fetch.disable")
  }

  const phrase = () => evaluate(`document.querySelector("[name=phrase]").value`)
  await waitFor(async () => await phrase() === lines[index])
  assert.equal(await phrase(), lines[index])
}

try {
  assert(await waitFor(() => /^ready/m.test(log)), log)
  const joining = { name: "Ann", email: "ann@example.com", password }
  await call("account/join", { ...joining, code: null })
  const [, code] = await waitFor(() => log.match(/"Your code to join"\n.*mail: +(\S+)\n/))
  const ann = cookiesOf(await call("account/join", { ...joining, code })).join("; ")
  const topic_id = await (await call("posts/start_topic", { title: "Bike lanes", body: "Well?" }, ann)).json()

  const { targetId } = await command("Target.createTarget", { url: "about:blank" })
  sessionId = (await command("Target.attachToTarget", { targetId, flatten: true })).sessionId
  await command("Network.enable")
  await command("Network.setCacheDisabled", { cacheDisabled: true })
  for (const cookie of cookiesOf(await call("account/sign_in", { email: "mo@example.com", password }))) {
    const [name, value] = cookie.split("=")
    await command("Network.setCookie", { name, value, url: URL })
  }

  for (const lines of [["You are an utter fool."], ["The bus is late.", "Go away, you clown."]]) {
    await call("posts/reply", { topic_id, body: lines.join("\n"), quote: null }, ann)
    const { posts } = await (await call("topics/thread", { id: topic_id, page: 1 }, ann)).json()
    for (const index of lines.keys()) await expectLine(posts.at(-1).id, lines, index)

    // Stet redraws the post's text as its script starts, which unselects all but a selection that
    // runs past the end. Only one that's still on the screen can be copied out.
    if (lines.length === 1) await expectLine(posts.at(-1).id, lines, 0, { isBeforeScript: true })
  }
} finally {
  server.kill()
  browser.kill()
  await Promise.all(endings)
  rmSync(folder, { recursive: true, maxRetries: 10 })
}
