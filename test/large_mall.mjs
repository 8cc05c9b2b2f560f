#!/usr/bin/env node
// A sign and its warning have to come promptly in a mall of 900 junctions. This one is slow to
// search, since each minute has a different way out, at the mall's far corner.
import assert from "node:assert/strict";
import { addGrid, addJunction, addPassage, addStorefront, call, setZone, timed, withServer } from "./server.mjs";
import { clockIn } from "./times.mjs";

const daily = (opens, closes) => ({ every_day: { opens: clockIn(opens), closes: clockIn(closes) } });

await withServer(async () => {
  await setZone("UTC");
  const grid = await addGrid(30, () => daily(-60, 600));

  // The gate is 59 minutes from the shop, so each of these serves those who leave in one minute.
  const gate = await addJunction("Gate");
  for (let minute = 0; minute < 60; minute++) {
    await addPassage(grid.at(-1).at(-1), gate, daily(minute, minute + 60));
  }

  await addStorefront("Exit", "exit", gate);
  const destination_id = await addStorefront("Shop", "shop", grid[0][0]);
  const needs = { is_step_free: true, has_extra_time: false };
  await timed("a sign", async () => {
    const told = await call("guide/directions", { here: grid[0][1], destination_id, needs });
    assert.deepEqual(told.follow.stay.warning, { leave_before: clockIn(60) });
  });
});
