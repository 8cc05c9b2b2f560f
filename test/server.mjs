// For the scripts beside this, which call the built server as its admin.
import assert from "node:assert/strict";
import { spawn } from "node:child_process";
import { mkdtempSync, rmSync } from "node:fs";
import { tmpdir } from "node:os";
import { join } from "node:path";
import { setTimeout as sleep } from "node:timers/promises";

export const site = process.env.URL;
const [email, password] = ["admin@example.com", "a-long-password"];
let cookie = "";

export async function call(name, args = {}) {
  const headers = { "content-type": "application/json", origin: site, cookie };
  const body = JSON.stringify(args);
  const reply = await fetch(`${site}/_calls/${name}`, { method: "POST", headers, body });
  if (!reply.ok) assert.fail(`${name}: ${await reply.text()}`);
  cookie ||= reply.headers.getSetCookie()[0].split(";")[0];
  return reply.json();
}

export async function withServer(script) {
  const data = mkdtempSync(join(tmpdir(), "sign-by-sign-"));
  const env = { ...process.env, DATA: data, ADMIN_EMAIL: email, ADMIN_PASSWORD: password };
  const server = spawn(process.env.PROGRAM, { env, stdio: "ignore", timeout: 180_000 });
  const stopped = new Promise((resolve) => server.on("exit", resolve));
  try {
    for (let tries = 0; tries < 300; tries++) {
      if (await fetch(`${site}/healthz`).then((reply) => reply.ok, () => false)) break;
      await sleep(100);
    }

    await call("account/sign_in", { email, password });
    await script();
  } finally {
    server.kill();
    await stopped;
    rmSync(data, { recursive: true });
  }
}
