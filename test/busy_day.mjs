#!/usr/bin/env node
// A hundred dealers are touring a large farm, and their routes change hundreds of times. The keeper
// still has to be able to quarantine a pond, and to see whose boots were there.
import assert from "node:assert/strict";
import { addPonds, day, invitedDealers, keeper, longestNote } from "./large_farm.mjs";

const ponds = await addPonds(150);
const request = (daysAhead) => ({ day: day(daysAhead), wanted: ponds, note: longestNote });
const visits = [];
for (const dealer of await invitedDealers(100)) {
  visits.push(await dealer.send("visits/request", { request: request(0) }));
}

const [late] = await invitedDealers(1);
const dayIsFull = "That day is full. Please choose another.";
assert.equal((await late.post("visits/request", { request: request(0) })).body.message, dayIsFull);
const lateVisit = await late.send("visits/request", { request: request(1) });
const change = { was: request(1), now: request(0) };
assert.equal((await late.post("visits/change", { id: lateVisit, change })).body.message, dayIsFull);

for (let i = 0; i < 300; i++) await keeper.send("ponds/rank", { id: ponds[i % ponds.length] });

const quarantine = (pond_id) =>
  keeper.send("quarantines/set", { pond_id, terms: { since: day(0), reason: "" } });
await quarantine(ponds[0]);
for (const id of [...visits, lateVisit]) {
  assert.deepEqual((await keeper.send("passes/one", { id })).route.map((it) => it.id), ponds.slice(1));
}

async function expectEveryonesBoots(place) {
  const { visitors } = (await keeper.send("traces/report", { pond_id: ponds[place] })).reach;
  assert.deepEqual(visitors.map((it) => it.visit_id).sort(), visits.toSorted());
  for (const { exposed, went_on_to } of visitors) {
    assert.deepEqual(exposed, [`Pond ${place}`]);
    assert.equal(new Set(went_on_to).size, ponds.length - 1);
  }
}

await expectEveryonesBoots(0);

// Each pond has been first, so boots could have gone from the last that closes to any other.
for (const pond of ponds.slice(1, 61)) await quarantine(pond);
await expectEveryonesBoots(60);

await keeper.send("visits/cancel", { seen: { id: visits[0], day: day(0) } });
await late.send("visits/request", { request: request(0) });
process.exit();
