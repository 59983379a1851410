#!/usr/bin/env node
// Dealers book as much as the built server lets them, on a large farm. The keeper still has to be
// able to quarantine a pond, and to open her screens.
import assert from "node:assert/strict";
import { spawn } from "node:child_process";
import { randomUUID } from "node:crypto";
import { setTimeout as sleep } from "node:timers/promises";

const pondCount = 150;
const dealerCount = 60;
const password = "a-long-password";
const longestNote = "鯉".repeat(300);

const settings = { SMTP: "log", ADMIN_EMAIL: "keeper@example.com", ADMIN_PASSWORD: password };
const server = spawn(process.env.PROGRAM, { env: { ...process.env, ...settings } });
process.on("exit", () => server.kill());
let log = "";
for (const output of [server.stdout, server.stderr]) output.on("data", (text) => (log += text));

// Returns the first answer that isn't empty.
async function waitFor(what, ask) {
  for (let tries = 0; tries < 1200; tries++) {
    const answer = await ask();
    if (answer) return answer;
    await sleep(50);
  }

  assert.fail(`${what} never came`);
}

class Person {
  cookie = "";

  async post(call, input) {
    const reply = await fetch(`${process.env.URL}/_calls/${call}`, {
      method: "POST",
      headers: {
        "content-type": "application/json",
        "idempotency-key": randomUUID(),
        origin: process.env.URL,
        cookie: this.cookie,
      },
      body: JSON.stringify(input),
    });

    this.cookie = reply.headers.getSetCookie().map((it) => it.split(";")[0]).join("; ") || this.cookie;
    return { status: reply.status, body: await reply.json() };
  }

  async send(call, input = {}) {
    const { status, body } = await this.post(call, input);
    assert.equal(status, 200, `${call} got ${status}: ${body?.message ?? body?.error}`);
    return body;
  }
}

async function invited(name) {
  const [person, email] = [new Person(), `${name}@example.com`];
  await keeper.send("people/invite", { name, email, role: "dealer" });
  const mail = new RegExp(`to "${email}".*\\n.*/reset#(\\w+)`);
  const code = await waitFor(`${name}'s invitation`, () => log.match(mail)?.[1]);
  await person.send("reset/set_password", { code, password });
  await person.send("account/sign_in", { email, password });
  return person;
}

await waitFor("the server", () => fetch(`${process.env.URL}/healthz`).then((it) => it.ok, () => false));
const keeper = new Person();
await keeper.send("account/sign_in", { email: settings.ADMIN_EMAIL, password });
const today = Date.parse((await keeper.send("account/me")).today);
const day = (daysAhead) => new Date(today + daysAhead * 86_400_000).toISOString().slice(0, 10);

const ponds = [];
for (let i = 0; i < pondCount; i++) {
  const details = { name: `Pond ${i}`, variety: "kohaku", about: longestNote, is_on_tour: true };
  ponds.push(await keeper.send("ponds/add", { details }));
}

// Returns the visit's id, or null if the dealer is told why they can't have it.
async function book(dealer, daysAhead) {
  const request = { day: day(daysAhead), wanted: ponds, note: longestNote };
  const { status, body } = await dealer.post("visits/request", { request });
  if (status === 200) return body;
  assert.match(`${body.message}`, /speak to the keeper/, `a request got ${status}`);
  return null;
}

const ann = await invited("ann");
const annsVisit = await book(ann, 3);
const fickle = await invited("fickle");
let cancelings = 0;
for (let id; cancelings < 1000 && (id = await book(fickle, 3)); cancelings++) {
  await fickle.send("visits/cancel", { seen: { id, day: day(3) } });
}

for (let i = 0; i < dealerCount; i++) {
  const dealer = await invited(`dealer${i}`);
  for (let daysAhead = 2; daysAhead <= 365 && (await book(dealer, daysAhead)); daysAhead++);
}

await keeper.send("quarantines/set", { pond_id: ponds[0], terms: { since: day(0), reason: "" } });
assert.deepEqual((await ann.send("passes/one", { id: annsVisit })).left_out, ["Pond 0"]);
await keeper.send("traces/report", { pond_id: ponds[0] });
assert.equal((await keeper.send("schedule/all")).length, 2000 + cancelings);
await keeper.send("schedule/overview");
assert.equal(cancelings, 200);
process.exit();
