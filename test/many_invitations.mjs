#!/usr/bin/env node
// Nothing limits the number of invitations, and a keeper mustn't be able to send so many that she
// can't be removed.
import assert from "node:assert/strict";
import { invitedDealers, keeper } from "./large_farm.mjs";

const count = 80_000; // Withdrawing these takes more memory than a request usually gets.
const [second] = await invitedDealers(1);
const { id } = (await keeper.send("people/list"))[1];
await keeper.send("people/set_role", { id, role: "keeper" });
for (let sent = 0; sent < count; sent += 50) {
  await Promise.all(Array.from({ length: 50 }, (_, i) => {
    const invitation = { name: "鯉".repeat(100), email: `spare${sent + i}@example.com`, role: "keeper" };
    return second.send("people/invite", invitation);
  }));
}

assert.equal((await keeper.send("people/set_disabled", { id, is_disabled: true })).length, count);
assert.equal((await keeper.send("people/list")).length, 2);
process.exit();
