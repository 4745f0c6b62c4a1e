#!/usr/bin/env node
// Releases a fresh copy of the project, and opens the site that it writes. Only a release holds
// the code to its `must not panic` lines, so `stet prove` can pass where this fails.
import assert from "node:assert/strict"
import { execFile, execFileSync } from "node:child_process"
import fs from "node:fs"
import http from "node:http"
import os from "node:os"
import path from "node:path"
import { promisify } from "node:util"

const scratch = fs.mkdtempSync(path.join(os.tmpdir(), "release-"))
process.on("exit", () => fs.rmSync(scratch, { recursive: true, force: true }))

const project = path.join(scratch, "project")
const isSource = file => !/^(\.git|tmp|site\/tmp|site\/dist.*)$/.test(path.relative(".", file))
fs.cpSync(".", project, { recursive: true, filter: isSource })

// The tests have already run, before the scripts.
execFileSync("stet", ["release", "--no-tests"], { cwd: project, stdio: "inherit" })

const types = { ".html": "text/html", ".js": "text/javascript", ".svg": "image/svg+xml" }
const server = http.createServer((request, response) => {
  const file = path.join(project, "site/dist", request.url === "/" ? "index.html" : request.url)
  if (!fs.existsSync(file)) return response.writeHead(404).end()
  response.writeHead(200, { "content-type": types[path.extname(file)] ?? "text/plain" })
  response.end(fs.readFileSync(file))
})
await new Promise(resolve => server.listen(0, "127.0.0.1", resolve))

const { stdout: page } = await promisify(execFile)(
  process.env.CHROME_PATH ?? "chromium",
  [
    ...(process.env.STET_NO_BROWSER_SANDBOX === "1" ? ["--no-sandbox"] : []),
    "--headless",
    `--user-data-dir=${path.join(scratch, "browser")}`,
    "--virtual-time-budget=5000",
    "--dump-dom",
    `http://127.0.0.1:${server.address().port}/`,
  ],
  { timeout: 120_000 },
)
server.close()

assert.ok(
  page.includes("That makes 10,000 vested and 2,000 forfeited, out of 12,000 shares."),
  "The released site doesn't open on the first screen.",
)
