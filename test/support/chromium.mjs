// Serves the built site on the loopback address, and runs functions in it, in Chromium.
import { spawn } from "node:child_process"
import { once } from "node:events"
import { existsSync } from "node:fs"
import { mkdtemp, readFile, rm } from "node:fs/promises"
import { createServer } from "node:http"
import { tmpdir } from "node:os"
import { delimiter, extname, join } from "node:path"

const types = { ".html": "text/html", ".js": "text/javascript", ".svg": "image/svg+xml" }

async function serve(folder, isDown) {
  const server = createServer(async (request, response) => {
    if (isDown()) return response.destroy()
    const { pathname } = new URL(request.url, "http://127.0.0.1")
    const file = join(folder, pathname === "/" ? "index.html" : pathname)
    const body = await readFile(file).catch(() => null)
    response.writeHead(body ? 200 : 404, { "content-type": types[extname(file)] ?? "text/plain" })
    response.end(body)
  })
  await once(server.listen(0, "127.0.0.1"), "listening")
  return server
}

// This goes by the same variables as Stet's own page tests.
function launch(profile) {
  const { CHROME, CHROME_PATH, PATH, STET_NO_BROWSER_SANDBOX } = process.env
  const onPath = ["chrome-headless-shell", "chromium", "chromium-browser", "google-chrome"]
    .flatMap(name => PATH.split(delimiter).map(folder => join(folder, name)))
  const program = CHROME || CHROME_PATH || onPath.find(existsSync)
  if (!program) throw new Error("Chromium isn't on PATH, and CHROME_PATH isn't set.")

  const flags = [
    "--headless",
    "--mute-audio",
    "--disable-background-networking",
    "--remote-debugging-pipe",
    `--user-data-dir=${profile}`,
  ]
  if (STET_NO_BROWSER_SANDBOX === "1") flags.push("--no-sandbox")
  return spawn(program, flags, { stdio: ["ignore", "ignore", "ignore", "pipe", "pipe"] })
}

// Returns a function that sends a DevTools command. Each message is JSON, and ends in a zero byte.
function connect(chromium) {
  const [, , , commands, replies] = chromium.stdio
  const waiting = []
  let unread = ""
  replies.setEncoding("utf8").on("data", text => {
    const messages = (unread + text).split("\0")
    unread = messages.pop()
    for (const { id, result, error } of messages.map(message => JSON.parse(message))) {
      if (error) waiting[id]?.reject(new Error(error.message))
      else waiting[id]?.resolve(result)
    }
  })
  chromium.on("exit", () => waiting.forEach(call => call.reject(new Error("Chromium has quit."))))

  return (method, params, sessionId) => new Promise((resolve, reject) => {
    const id = waiting.push({ resolve, reject }) - 1
    commands.write(JSON.stringify({ id, method, params, sessionId }) + "\0")
  })
}

export async function openSite(folder) {
  const profile = await mkdtemp(join(tmpdir(), "restaurant-"))
  const chromium = launch(profile)
  const exited = once(chromium, "exit")
  const send = connect(chromium)
  let isDown = false
  const server = await serve(folder, () => isDown)

  async function open(address) {
    const { targetId } = await send("Target.createTarget", { url: "about:blank" })
    const { sessionId } = await send("Target.attachToTarget", { targetId, flatten: true })
    const tab = {
      send: (method, params) => send(method, params, sessionId),
      close: () => send("Target.closeTarget", { targetId }),

      visit: path =>
        tab.send("Page.navigate", { url: `http://127.0.0.1:${server.address().port}${path}` }),

      // Waits for `script`, and gives its value or throws whatever it throws.
      async run(script) {
        const options = { expression: script, awaitPromise: true, userGesture: true }
        const { result, exceptionDetails } = await tab.send("Runtime.evaluate", options)
        if (exceptionDetails) throw new Error(exceptionDetails.exception.description)
        return result.value
      },
    }
    await send("Browser.setDownloadBehavior", { behavior: "deny" })
    await tab.visit(address)
    return tab
  }

  return {
    open,

    // Nothing can be fetched while `steps` runs.
    async whileServerIsDown(steps) {
      isDown = true
      await steps().finally(() => isDown = false)
    },

    async close() {
      server.close()
      send("Browser.close").catch(() => {})
      await exited
      await rm(profile, { recursive: true, force: true, maxRetries: 10 })
    },
  }
}
