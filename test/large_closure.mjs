#!/usr/bin/env node
// A closure of a year has to be checked within a second, with 900 junctions whose passages keep daily
// hours. Nearly every passage here has hours of its own, in a zone whose clocks change.
import assert from "node:assert/strict";
import { addGrid, addJunction, addPassage, addStorefront, call, setZone, timed, withServer } from "./server.mjs";
import { clockAt, wallIn } from "./times.mjs";

// They open from 05:00 to 10:00, and close from 20:00 to 00:00.
let count = 0;
function nextHours() {
  count++;
  return { every_day: { opens: clockAt(300 + (37 * count) % 301), closes: clockAt(1200 + (53 * count) % 241) } };
}

await withServer(async () => {
  await setZone("America/Toronto");
  const grid = await addGrid(30, nextHours);
  await addStorefront("Exit", "exit", grid[15][15]);

  // Its own door is its only way out at night.
  const annex = await addJunction("Annex");
  const door = await addPassage(annex, grid[15][15], "always_open");
  await addPassage(annex, grid[0][0], nextHours());

  async function check(what, ends) {
    const closure = { closure_id: null, passage_ids: [door], starts: wallIn(0), ends };
    const cutOff = await timed(what, () => call("cut_offs/by_closure", closure));
    assert(cutOff.no_way_out.includes("Annex"));
  }

  await check("checking a closure of a year", wallIn(365 * 24 * 60));
  await check("checking one until the year 9999", "9999-12-31T23:59");
});
