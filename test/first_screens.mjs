#!/usr/bin/env node
// The built server draws a visit's first screen into the document, which scenes don't. Nothing can
// take that screen down until the page's script has come, and on a weak signal it may never come.
import assert from "node:assert/strict";
import { spawn } from "node:child_process";
import { mkdtempSync, rmSync } from "node:fs";
import { tmpdir } from "node:os";
import { join } from "node:path";
import { setTimeout as sleep } from "node:timers/promises";

const { PROGRAM, URL: site } = process.env;
const [email, password] = ["admin@example.com", "a-long-password"];
const data = mkdtempSync(join(tmpdir(), "first-screens-"));
const env = { ...process.env, DATA: data, ADMIN_EMAIL: email, ADMIN_PASSWORD: password };
const server = spawn(PROGRAM, { env, stdio: "ignore", timeout: 60_000 });
const stopped = new Promise((resolve) => server.on("exit", resolve));
let cookie = "";

async function call(name, args = {}) {
  const headers = { "content-type": "application/json", origin: site, cookie };
  const body = JSON.stringify(args);
  const reply = await fetch(`${site}/_calls/${name}`, { method: "POST", headers, body });
  assert.equal(reply.status, 200, name);
  cookie ||= reply.headers.getSetCookie()[0].split(";")[0];
  return reply.json();
}

async function documentAt(address) {
  const reply = await fetch(site + address);
  assert.equal(reply.status, 200, address);
  return reply.text();
}

try {
  for (let tries = 0; tries < 300; tries++) {
    if (await fetch(`${site}/healthz`).then((reply) => reply.ok, () => false)) break;
    await sleep(100);
  }

  await call("account/sign_in", { email, password });
  await call("sample/load", { time_zone: "UTC" });
  const places = await call("guide/places");
  const flowers = places.find((place) => place.name === "Petal & Stem");
  const cinema = places.find((place) => place.name === "Starlight Cinema");

  // This way never closes, so the time of day doesn't matter.
  const walk = `/to/${cinema.id}?here=${flowers.junction_id}`;
  assert(!(await documentAt(walk)).includes("Garden Steps"), "a sign came in the document");
} finally {
  server.kill();
  await stopped;
  rmSync(data, { recursive: true });
}
