// Starts and calls the built server, which is the script's argument.
import assert from "node:assert/strict";
import { spawn } from "node:child_process";
import { randomUUID } from "node:crypto";
import { once } from "node:events";
import { mkdtempSync, rmSync } from "node:fs";
import { createServer } from "node:net";
import { tmpdir } from "node:os";
import { join } from "node:path";
import { setTimeout as sleep } from "node:timers/promises";

export const admin = { email: "admin@example.com", password: "a-long-password" };
const folder = mkdtempSync(join(tmpdir(), "rolls-"));
const port = await freePort();
export const site = `http://127.0.0.1:${port}`;
let server;
let cookie = "";
let printed = "";

async function freePort() {
  const probe = createServer().listen(0, "127.0.0.1");
  await once(probe, "listening");
  const { port } = probe.address();
  await once(probe.close(), "close");
  return port;
}

export async function start() {
  const env = { PORT: port, SMTP: "log", DATA: join(folder, "data"), ADMIN_EMAIL: admin.email, ADMIN_PASSWORD: admin.password };
  server = spawn(process.argv[2], { env, timeout: 120_000 });
  for (const output of [server.stdout, server.stderr]) output.setEncoding("utf8").on("data", text => printed += text);
  for (let tries = 0; tries < 300; tries++) {
    if (await fetch(`${site}/healthz`).then(reply => reply.ok, () => false)) return;
    await sleep(100);
  }
  assert.fail("the server didn't start");
}

export async function stop() {
  if (server?.kill("SIGKILL")) await once(server, "exit");
}

export async function cleanUp() {
  await stop();
  rmSync(folder, { recursive: true });
}

export function post(name, body) {
  const headers = { "content-type": "application/json", "idempotency-key": randomUUID(), origin: site, cookie };
  return fetch(`${site}/_calls/${name}`, { method: "POST", headers, body: JSON.stringify(body) });
}

export async function call(name, body) {
  const reply = await post(name, body);
  const text = await reply.text();
  assert.ok(reply.ok, `${name} got ${reply.status}: ${text}`);
  cookie = reply.headers.getSetCookie().map(line => line.split(";")[0]).join("; ") || cookie;
  return text ? JSON.parse(text) : null;
}

// With SMTP=log, the server prints each mail.
export async function mailed(pattern) {
  for (let tries = 0; tries < 300 && !pattern.test(printed); tries++) await sleep(100);
  return printed.match(pattern) ?? assert.fail(`no mail had ${pattern}`);
}
