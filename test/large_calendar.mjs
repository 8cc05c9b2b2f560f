#!/usr/bin/env node
// Signs, "no route" and the check of a closure have to come promptly with 900 junctions and 100
// closures. This mall is slow to search, since some passage opens at every minute of the week.
import assert from "node:assert/strict";
import { addGrid, addJunction, addPassage, addStorefront, call, setZone, timed, withServer } from "./server.mjs";
import { clockIn, wallIn } from "./times.mjs";

const hoursFrom = (opens, length) => ({ opens: clockIn(opens), closes: clockIn(opens + length) });
const weekdays = ["monday", "tuesday", "wednesday", "thursday", "friday", "saturday", "sunday"];

// Each is closed for about two hours a day, from a minute of its own.
let weekCount = 0;
function nextWeek() {
  const opens = 37 * weekCount++;
  const days = weekdays.map((name, i) => [name, { open: hoursFrom(opens + i, 22 * 60) }]);
  return { by_day: Object.fromEntries(days) };
}

function addClosure(passage_ids, starts, ends) {
  const details = { passage_ids, starts: wallIn(starts), ends: wallIn(ends), reason: "Works" };
  return call("closures/add", { details });
}

await withServer(async () => {
  await setZone("UTC");
  const grid = await addGrid(30, nextWeek);
  const gridIds = (await call("passages/list")).map((passage) => passage.id);
  const here = grid[1][1];
  await addStorefront("Exit", "exit", grid[15][15]);

  // Returns a shop that's beyond the far corner, and the doors that lead to it one after another.
  async function addShop(name, ...weeks) {
    const doors = [];
    let last = grid[28][28];
    for (const week of weeks) {
      const next = await addJunction(`${name} ${doors.length}`);
      doors.push(await addPassage(last, next, week));
      last = next;
    }

    return { id: await addStorefront(name, "shop", last), doors };
  }

  const open = await addShop("Open", "always_open");
  const tooFar = await addShop("Too far", { every_day: hoursFrom(-5, 50) });
  const turns = await addShop("Turns", { every_day: hoursFrom(0, 720) }, { every_day: hoursFrom(720, 720) });
  const works = await addShop("Works", "always_open", "always_open");

  // One of its doors or the other is closed for most of the week, and each closure has other passages.
  for (let i = 0; i < 100; i++) {
    const others = gridIds.filter((_, at) => at % 100 === i);
    await addClosure([works.doors[i % 2], ...others], 100 * i - 5, 100 * i + 95);
  }

  const needs = { is_step_free: true, has_extra_time: false };
  const ask = (what, shop) => timed(what, () => call("guide/directions", { here, destination_id: shop.id, needs }));
  const sign = await ask("a sign", open);
  const { steps, planned_at } = sign.follow;
  assert.deepEqual([steps[0].signs_left, steps.length], [55, 55]);
  const again = { planned_at, here, destination_id: open.id, needs };
  assert.deepEqual(await timed("rechecking its route", () => call("guide/recheck", again)), sign);
  assert.equal((await ask("no route, to a door that's too far", tooFar)).no_route.opening ?? null, null);
  assert.equal((await ask("no route, by doors that take turns", turns)).no_route.opening ?? null, null);
  const { date, at } = (await ask("no route, through 100 closures", works)).no_route.opening;
  assert.equal(`${date}T${at}`, `${wallIn(9995)}:00`);

  const week = { closure_id: null, passage_ids: [works.doors[0]], starts: wallIn(0), ends: wallIn(10_000) };
  const cutOff = await timed("checking a closure that overlaps 100", () => call("cut_offs/by_closure", week));
  assert.deepEqual(cutOff.no_way_out.filter((name) => name.startsWith("Works")), ["Works 0", "Works 1"]);
});
