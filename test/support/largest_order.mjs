// The steps of ../largest_order.sh. Its argument is the built server.
import assert from "node:assert/strict";
import { spawn } from "node:child_process";
import { randomUUID } from "node:crypto";
import { once } from "node:events";
import { mkdtempSync, rmSync } from "node:fs";
import { createServer } from "node:net";
import { tmpdir } from "node:os";
import { join } from "node:path";
import { setTimeout as sleep } from "node:timers/promises";

const admin = { email: "admin@example.com", password: "a-long-password" };
const folder = mkdtempSync(join(tmpdir(), "rolls-"));
const port = await freePort();
const site = `http://127.0.0.1:${port}`;
let server;
let cookie = "";

async function freePort() {
  const probe = createServer().listen(0, "127.0.0.1");
  await once(probe, "listening");
  const { port } = probe.address();
  await once(probe.close(), "close");
  return port;
}

async function start() {
  const env = { PORT: port, DATA: join(folder, "data"), ADMIN_EMAIL: admin.email, ADMIN_PASSWORD: admin.password };
  server = spawn(process.argv[2], { env, stdio: "ignore", timeout: 120_000 });
  for (let tries = 0; tries < 300; tries++) {
    if (await fetch(`${site}/healthz`).then(reply => reply.ok, () => false)) return;
    await sleep(100);
  }
  assert.fail("the server didn't start");
}

async function stop() {
  if (server?.kill("SIGKILL")) await once(server, "exit");
}

async function call(name, body) {
  const headers = { "content-type": "application/json", "idempotency-key": randomUUID(), origin: site, cookie };
  const reply = await fetch(`${site}/_calls/${name}`, { method: "POST", headers, body: JSON.stringify(body) });
  const text = await reply.text();
  assert.ok(reply.ok, `${name} got ${reply.status}: ${text}`);
  cookie = reply.headers.getSetCookie().map(line => line.split(";")[0]).join("; ") || cookie;
  return text ? JSON.parse(text) : null;
}

// The labels, the lengths and the shades all reach their limits.
const limits = { distance: 900, spread: 250 };
const rolls = Array.from({ length: 300 }, (_, i) => ({
  label: `R${i}`.padEnd(20, "x"),
  meters: 9999 - ((i * 7919) % 9000),
  shade: ((i * 577) % 1999) - 999,
}));

// Tries every band of shades there is.
function fewestMetersBack() {
  let fewest = Infinity;
  for (let darkest = -limits.distance; darkest <= limits.distance; darkest++) {
    const lightest = Math.min(darkest + limits.spread, limits.distance);
    const back = rolls.filter(roll => roll.shade < darkest || roll.shade > lightest);
    fewest = Math.min(fewest, back.reduce((sum, roll) => sum + roll.meters, 0));
  }
  return fewest;
}

try {
  await start();
  await call("account/sign_in", admin);
  const company_id = await call("companies/add", { name: "Alder Shirts" });
  const particulars = {
    fabric: { name: "Poplin", shade_name: "Navy", color: "#2b3f73" },
    limits,
    packing_list: rolls.map(roll => `${roll.label}\t${roll.meters}`).join("\n"),
  };
  const number = await call("order_entry/add", { particulars, number: "27/104.b", company_id });
  const readings = rolls.map(({ label, shade }) => ({ label, shade, times_measured: 0 }));
  const { id } = await call("orders/one", { number });
  await call("measuring/save", { id, readings });
  const { version } = await call("orders/one", { number });
  await call("offers/make", { seen: version, message: "" });

  await stop();
  await start();
  const [summary] = await call("orders/list", {});
  assert.equal(summary.stage, "offered");
  assert.equal(Number(summary.to_redye), fewestMetersBack());

  // A mail links to this address, whose slash and dot mustn't be taken for a file's.
  const page = await fetch(`${site}/orders/${encodeURIComponent(number)}`, { headers: { accept: "text/html" } });
  assert.equal(page.status, 200);
  assert.match(await page.text(), /Which Rolls Come Back/);
} finally {
  await stop();
  rmSync(folder, { recursive: true });
}
