#!/usr/bin/env node
// Dealers book as much as the built server lets them, on a large farm. The keeper still has to be
// able to quarantine a pond, and to open her screens.
import assert from "node:assert/strict";
import { addPonds, day, invitedDealers, keeper, longestNote } from "./large_farm.mjs";

const ponds = await addPonds(150);

// Returns the visit's id, or null if the dealer is told why they can't have it.
async function book(dealer, daysAhead) {
  const request = { day: day(daysAhead), wanted: ponds, note: longestNote };
  const { status, body } = await dealer.post("visits/request", { request });
  if (status === 200) return body;
  assert.match(`${body.message}`, /speak to the keeper/, `a request got ${status}`);
  return null;
}

const [ann, fickle, ...others] = await invitedDealers(62);
const annsVisit = await book(ann, 3);
let cancelings = 0;
for (let id; cancelings < 1000 && (id = await book(fickle, 3)); cancelings++) {
  await fickle.send("visits/cancel", { seen: { id, day: day(3) } });
}

for (const dealer of others) {
  for (let daysAhead = 2; daysAhead <= 365 && (await book(dealer, daysAhead)); daysAhead++);
}

await keeper.send("quarantines/set", { pond_id: ponds[0], terms: { since: day(0), reason: "" } });
assert.deepEqual((await ann.send("passes/one", { id: annsVisit })).left_out, ["Pond 0"]);
await keeper.send("traces/report", { pond_id: ponds[0] });
assert.equal((await keeper.send("schedule/all")).length, 2000 + cancelings);
await keeper.send("schedule/overview");
assert.equal(cancelings, 200);
process.exit();
