#!/usr/bin/env node
// The built server draws a visit's first screen into the document, which scenes don't. Nothing can
// take that screen down until the page's script has come, and on a weak signal it may never come.
import assert from "node:assert/strict";
import { call, site, withServer } from "./server.mjs";

const randomId = /\w{8}(-\w{4}){3}-\w{12}/g;  // Each drawing of a list gets a new one.

async function documentAt(address) {
  const reply = await fetch(site + address);
  assert.equal(reply.status, 200, address);
  return (await reply.text()).replaceAll(randomId, "");
}

await withServer(async () => {
  await call("sample/load", { time_zone: "UTC" });
  const places = await call("guide/places");
  const flowers = places.find((place) => place.name === "Petal & Stem");
  const cinema = places.find((place) => place.name === "Starlight Cinema");

  // This way never closes, so the time of day doesn't matter.
  const walk = `/to/${cinema.id}?here=${flowers.junction_id}`;
  assert(!(await documentAt(walk)).includes("Garden Steps"), "a sign came in the document");

  // So no visitor's document may depend on which passages are open, or on the mall's clocks.
  const addresses = ["/", ...places.flatMap((place) => [
    `/from/${place.id}`,
    `/to/${place.id}`,
    `/to/${place.id}?here=${flowers.junction_id}`,
    `/to/${place.id}?here=${flowers.junction_id}&step_free=true&extra_time=true`,
    `/to/${place.id}?here=${flowers.junction_id}&lost=true`,
  ])];
  const before = new Map();
  for (const address of addresses) before.set(address, await documentAt(address));

  const settings = await call("mall/settings");
  const elsewhere = { ...settings, time_zone: "Asia/Tokyo" };
  await call("mall/update", { change: { was: settings, now: elsewhere } });
  for (const passage of await call("passages/list")) {
    await call("passages/set_shut", { seen: passage, is_shut: true });
  }

  const stale = [];
  for (const address of addresses) {
    if (before.get(address) !== await documentAt(address)) stale.push(address);
  }

  assert.equal(stale.length, 0, `${stale.length} documents can go out of date, such as ${stale[0]}`);
});
