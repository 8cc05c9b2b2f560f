#!/usr/bin/env node
// A sign and its warning have to come promptly in a mall of 900 junctions. This one is slow to
// search, since each minute has a different way out, at the mall's far corner.
import assert from "node:assert/strict";
import { call, withServer } from "./server.mjs";

const side = 30;
const began = Date.now();
const clockAt = (minute) => `${new Date(began + 60_000 * minute).toISOString().slice(11, 16)}:00`;

const addJunction = (name) => call("junctions/add", { details: { name, across: 0, down: 0 } });

function addStorefront(name, kind, junction_id) {
  return call("storefronts/add", { details: { name, looks: "", kind, junction_id } });
}

let passageCount = 0;
function addPassage(first, second, opens = -60, closes = 600) {
  const sign = `Passage ${passageCount++}`;
  const details = {
    first: { junction_id: first, sign },
    second: { junction_id: second, sign },
    minutes: 1,
    has_stairs: false,
    hours: { every_day: { opens: clockAt(opens), closes: clockAt(closes) } },
  };
  return call("passages/add", { details });
}

await withServer(async () => {
  const settings = await call("mall/settings");
  await call("mall/update", { change: { was: settings, now: { ...settings, time_zone: "UTC" } } });

  const grid = [];
  for (let y = 0; y < side; y++) {
    const row = await Promise.all(Array.from({ length: side }, (_, x) => addJunction(`${x},${y}`)));
    await Promise.all(row.slice(1).map((id, x) => addPassage(row[x], id)));
    if (y > 0) await Promise.all(row.map((id, x) => addPassage(grid[y - 1][x], id)));
    grid.push(row);
  }

  // The gate is 59 minutes from the shop, so each of these serves those who leave in one minute.
  const gate = await addJunction("Gate");
  for (let minute = 0; minute < 60; minute++) {
    await addPassage(grid.at(-1).at(-1), gate, minute, minute + 60);
  }

  await addStorefront("Exit", "exit", gate);
  const destination_id = await addStorefront("Shop", "shop", grid[0][0]);
  const needs = { is_step_free: true, has_extra_time: false };
  const times = [];
  for (let i = 0; i < 5; i++) {
    const asked = performance.now();
    const told = await call("guide/directions", { here: grid[0][1], destination_id, needs });
    times.push(performance.now() - asked);
    assert.deepEqual(told.follow.warning, { leave_before: clockAt(60) });
  }

  const quickest = Math.round(Math.min(...times));
  console.log(`a sign took ${quickest} ms`);
  assert(quickest < 1000, "a sign should come within a second");
});
