// Serves the built site on the loopback address, and opens it in Chromium. The scripts use this
// through driver.mjs.
import { spawn, spawnSync } from "node:child_process"
import { EventEmitter, once } from "node:events"
import { mkdtemp, readFile, rm } from "node:fs/promises"
import { createServer } from "node:http"
import { tmpdir } from "node:os"
import { extname, join } from "node:path"

const types = { ".html": "text/html", ".js": "text/javascript", ".svg": "image/svg+xml" }

async function serve(folder) {
  const server = createServer(async (request, response) => {
    const { pathname } = new URL(request.url, "http://127.0.0.1")
    const file = join(folder, pathname == "/" ? "index.html" : pathname)
    const body = await readFile(file).catch(() => null)
    response.writeHead(body ? 200 : 404, { "content-type": types[extname(file)] ?? "text/plain" })
    response.end(body)
  })

  await once(server.listen(0, "127.0.0.1"), "listening")
  return server
}

function findChromium() {
  const names = [process.env.CHROME_PATH, "chromium", "chromium-browser", "google-chrome"]
  const found = names.find(name => name && spawnSync(name, ["--version"]).status === 0)
  if (!found) throw new Error("Chromium isn't on PATH, and CHROME_PATH doesn't name it.")
  return found
}

// Returns a function that sends one DevTools command, and emits Chromium's events on `events`.
// Messages on the pipe end with a zero byte.
function connect(child, events) {
  const waiting = new Map()
  let unread = "", lastId = 0
  child.stdio[4].setEncoding("utf8").on("data", chunk => {
    const messages = (unread + chunk).split("\0")
    unread = messages.pop()
    for (const { id, result, error, method, sessionId } of messages.map(text => JSON.parse(text))) {
      if (method) events.emit(`${sessionId} ${method}`)
      else if (error) waiting.get(id)?.reject(new Error(error.message))
      else waiting.get(id)?.resolve(result)
      waiting.delete(id)
    }
  })

  child.on("exit", () => waiting.forEach(call => call.reject(new Error("Chromium has stopped."))))
  return (method, params = {}, sessionId) => new Promise((resolve, reject) => {
    waiting.set(++lastId, { resolve, reject })
    child.stdio[3].write(JSON.stringify({ id: lastId, method, params, sessionId }) + "\0")
  })
}

export async function openBrowser(folder) {
  const program = findChromium()
  const server = await serve(folder)
  const profile = await mkdtemp(join(tmpdir(), "music-box-"))
  const flags = ["--headless", "--remote-debugging-pipe", "--disable-background-networking"]
  if (process.env.STET_NO_BROWSER_SANDBOX == "1") flags.push("--no-sandbox")
  const child = spawn(program, [...flags, `--user-data-dir=${profile}`], {
    stdio: ["ignore", "ignore", "ignore", "pipe", "pipe"],
  })

  const exited = once(child, "exit")
  const events = new EventEmitter()
  const send = connect(child, events)

  // Opens an address with empty storage. The script `setup` runs there before the page's own. In the
  // result, `run` runs a function in the page and returns what it returns, and `send` sends the tab a
  // DevTools command.
  async function openTab(address, setup) {
    const { browserContextId } = await send("Target.createBrowserContext")
    const { targetId } = await send("Target.createTarget", { url: "about:blank", browserContextId })
    const { sessionId } = await send("Target.attachToTarget", { targetId, flatten: true })
    const url = `http://127.0.0.1:${server.address().port}${address}`
    await send("Page.enable", {}, sessionId)
    await send("Page.addScriptToEvaluateOnNewDocument", { source: setup }, sessionId)
    const loaded = once(events, `${sessionId} Page.loadEventFired`)
    await send("Page.navigate", { url }, sessionId)
    await loaded

    async function run(work, ...values) {
      const expression = `(${work})(...${JSON.stringify(values)})`
      const call = { expression, awaitPromise: true, returnByValue: true }
      const { result, exceptionDetails } = await send("Runtime.evaluate", call, sessionId)
      if (exceptionDetails) throw new Error(exceptionDetails.exception.description)
      return result.value
    }

    return { run, send: (method, params) => send(method, params, sessionId) }
  }

  async function close() {
    send("Browser.close").catch(() => {})
    await exited
    server.closeAllConnections()
    server.close()
    await rm(profile, { recursive: true, force: true, maxRetries: 5 })
  }

  return { openTab, close }
}
