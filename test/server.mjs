// For the scripts beside this, which call the built server as its admin.
import assert from "node:assert/strict";
import { spawn } from "node:child_process";
import { mkdtempSync, rmSync } from "node:fs";
import { tmpdir } from "node:os";
import { join } from "node:path";
import { setTimeout as sleep } from "node:timers/promises";

export const site = process.env.URL;
const [email, password] = ["admin@example.com", "a-long-password"];
let cookie = "";

export async function call(name, args = {}) {
  const headers = { "content-type": "application/json", origin: site, cookie };
  const body = JSON.stringify(args);
  const reply = await fetch(`${site}/_calls/${name}`, { method: "POST", headers, body });
  if (!reply.ok) assert.fail(`${name}: ${await reply.text()}`);
  cookie ||= reply.headers.getSetCookie()[0].split(";")[0];
  return reply.json();
}

export async function setZone(time_zone) {
  const settings = await call("mall/settings");
  await call("mall/update", { change: { was: settings, now: { ...settings, time_zone } } });
}

export const addJunction = (name) => call("junctions/add", { details: { name, across: 0, down: 0 } });

export function addStorefront(name, kind, junction_id) {
  return call("storefronts/add", { details: { name, looks: "", kind, junction_id } });
}

let passageCount = 0;
export function addPassage(first, second, hours) {
  const sign = `Passage ${passageCount++}`;
  const details = {
    first: { junction_id: first, sign },
    second: { junction_id: second, sign },
    minutes: 1,
    has_stairs: false,
    hours,
  };
  return call("passages/add", { details });
}

// Returns the junctions' ids, by row and column. `nextHours` is called for each passage.
export async function addGrid(side, nextHours) {
  const grid = [];
  for (let y = 0; y < side; y++) {
    const row = await Promise.all(Array.from({ length: side }, (_, x) => addJunction(`${x},${y}`)));
    await Promise.all(row.slice(1).map((id, x) => addPassage(row[x], id, nextHours())));
    if (y > 0) await Promise.all(row.map((id, x) => addPassage(grid[y - 1][x], id, nextHours())));
    grid.push(row);
  }

  return grid;
}

// Asks five times, and fails unless the quickest answer came within a second.
export async function timed(what, ask) {
  const times = [];
  let answer;
  for (let i = 0; i < 5; i++) {
    const asked = performance.now();
    answer = await ask();
    times.push(performance.now() - asked);
  }

  const quickest = Math.round(Math.min(...times));
  console.log(`${what} took ${quickest} ms`);
  assert(quickest < 1000, `${what} should come within a second`);
  return answer;
}

export async function withServer(script) {
  const data = mkdtempSync(join(tmpdir(), "sign-by-sign-"));
  const env = { ...process.env, DATA: data, ADMIN_EMAIL: email, ADMIN_PASSWORD: password };
  const server = spawn(process.env.PROGRAM, { env, stdio: "ignore", timeout: 180_000 });
  const stopped = new Promise((resolve) => server.on("exit", resolve));
  try {
    for (let tries = 0; tries < 300; tries++) {
      if (await fetch(`${site}/healthz`).then((reply) => reply.ok, () => false)) break;
      await sleep(100);
    }

    await call("account/sign_in", { email, password });
    await script();
  } finally {
    server.kill();
    await stopped;
    rmSync(data, { recursive: true });
  }
}
