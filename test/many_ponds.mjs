#!/usr/bin/env node
// Nothing limits the number of ponds, and a dealer can ask for them all. Even with 2,000 such
// visits, the staff still have to be able to close a pond in each of the six ways, and release one.
// They also have to be able to look one up in Visits, and to change a quarantine's day.
import assert from "node:assert/strict";
import { addPonds, day, invitedDealers, keeper, longestNote } from "./large_farm.mjs";

const ponds = await addPonds(600);
let id;
for (const dealer of await invitedDealers(50)) {
  for (let daysAhead = 0; daysAhead < 40; daysAhead++) {
    const request = { day: day(daysAhead), wanted: ponds, note: longestNote };
    id = await dealer.send("visits/request", { request });
  }
}

await keeper.send("quarantines/set", { pond_id: ponds[0], terms: { since: day(-21), reason: "" } });
const entry = { from: ponds[0], to: ponds[1], day: day(-21), fish_count: 1, note: "" };
await keeper.send("moves/record", { entry });
const was = { name: "Pond 2", variety: "kohaku", about: longestNote, is_on_tour: true };
await keeper.send("ponds/update", { id: ponds[2], change: { was, now: { ...was, is_on_tour: false } } });
assert.deepEqual((await keeper.send("passes/one", { id })).left_out, ["Pond 0", "Pond 1", "Pond 2"]);

const leftOut = async () => (await keeper.send("passes/one", { id })).left_out;
const sample = (pond_id, finding) =>
  keeper.send("pond_tests/record", { entry: { pond_id, day: day(0), finding, note: longestNote } });
await sample(ponds[1], "clean");
await keeper.send("releases/release", { source_id: ponds[0], pond_id: ponds[1] });
assert.deepEqual(await leftOut(), ["Pond 0", "Pond 2"]);
const [clean] = await keeper.send("pond_tests/list");
await keeper.send("pond_tests/remove", { seen: await keeper.send("pond_tests/removal", { id: clean.id }) });
await sample(ponds[3], "sick");
assert.deepEqual(await leftOut(), ["Pond 0", "Pond 1", "Pond 2", "Pond 3"]);

// Only today's visits had Pond 0 on their day.
const visitsAt = (pond_id) => keeper.send("schedule/all", { pond_id });
const lost = (await visitsAt(ponds[0])).map((visit) => visit.lost);
assert.deepEqual(lost, Array(50).fill("Pond 0, Pond 1, Pond 2, Pond 3"));
assert.equal((await visitsAt(ponds[4])).length, 2000);

const { terms } = await keeper.send("traces/report", { pond_id: ponds[3] });
const later = { pond_id: ponds[3], change: { was: terms, now: { ...terms, since: day(1) } } };
assert.match((await keeper.post("quarantines/change", { ...later, sick_count: 0 })).body.message, /sick result/);
await keeper.send("quarantines/change", { ...later, sick_count: 1 });

const { clearing } = await keeper.send("traces/report", { pond_id: ponds[0] });
await keeper.send("quarantines/clear", { seen: clearing });
assert.deepEqual(await leftOut(), ["Pond 2", "Pond 3"]);
const [cleared] = await keeper.send("quarantines/history");
assert.deepEqual((await keeper.send("quarantines/putting_back", { id: cleared.id })).closed, ["Pond 0", "Pond 1"]);
await keeper.send("quarantines/put_back", { id: cleared.id });
assert.deepEqual(await leftOut(), ["Pond 0", "Pond 1", "Pond 2", "Pond 3"]);
process.exit();
