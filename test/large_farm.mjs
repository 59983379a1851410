// For the scripts beside it: starts the built server, and signs the keeper in.
import assert from "node:assert/strict";
import { spawn } from "node:child_process";
import { randomUUID } from "node:crypto";
import { setTimeout as sleep } from "node:timers/promises";

const password = "a-long-password";
export const longestNote = "鯉".repeat(300);

// The scripts take well under this long, and need the day in Japan to stay the same.
const longestRun = 180_000;
const untilMidnight = 86_400_000 - ((Date.now() + 9 * 3_600_000) % 86_400_000);
if (untilMidnight < longestRun) await sleep(untilMidnight + 1000);

const settings = { SMTP: "log", ADMIN_EMAIL: "keeper@example.com", ADMIN_PASSWORD: password };
const server = spawn(process.env.PROGRAM, { env: { ...process.env, ...settings } });
process.on("exit", () => server.kill());
let log = "";
for (const output of [server.stdout, server.stderr]) output.on("data", (text) => (log += text));

// Returns the first answer that isn't empty.
async function waitFor(what, ask) {
  for (let tries = 0; tries < 1200; tries++) {
    const answer = await ask();
    if (answer) return answer;
    await sleep(50);
  }

  assert.fail(`${what} never came`);
}

class Person {
  cookie = "";

  async post(call, input) {
    const reply = await fetch(`${process.env.URL}/_calls/${call}`, {
      method: "POST",
      headers: {
        "content-type": "application/json",
        "idempotency-key": randomUUID(),
        origin: process.env.URL,
        cookie: this.cookie,
      },
      body: JSON.stringify(input),
    });

    this.cookie = reply.headers.getSetCookie().map((it) => it.split(";")[0]).join("; ") || this.cookie;
    return { status: reply.status, body: await reply.json() };
  }

  async send(call, input = {}) {
    const { status, body } = await this.post(call, input);
    assert.equal(status, 200, `${call} got ${status}: ${body?.message ?? body?.error}`);
    return body;
  }
}

let invitedCount = 0;

// Mails that go together can be interleaved in the log, so this never asks which link is whose.
export async function invitedDealers(count) {
  const names = Array.from({ length: count }, () => `dealer${invitedCount++}`);
  const start = log.length;
  for (const name of names) {
    await keeper.send("people/invite", { name, email: `${name}@example.com`, role: "dealer" });
  }

  const links = await waitFor("an invitation", () => {
    const found = [...log.slice(start).matchAll(/\/reset#(\w+)"/g)];
    return found.length === count && found;
  });

  for (const [, code] of links) await new Person().send("reset/set_password", { code, password });
  const dealers = names.map(() => new Person());
  for (const [i, dealer] of dealers.entries()) {
    await dealer.send("account/sign_in", { email: `${names[i]}@example.com`, password });
  }

  return dealers;
}

await waitFor("the server", () => fetch(`${process.env.URL}/healthz`).then((it) => it.ok, () => false));
export const keeper = new Person();
await keeper.send("account/sign_in", { email: settings.ADMIN_EMAIL, password });
const today = Date.parse((await keeper.send("account/me")).today);
export const day = (daysAhead) => new Date(today + daysAhead * 86_400_000).toISOString().slice(0, 10);

// Returns their ids, from the most protected to the least.
export async function addPonds(count) {
  const ids = [];
  for (let i = 0; i < count; i++) {
    const details = { name: `Pond ${i}`, variety: "kohaku", about: longestNote, is_on_tour: true };
    ids.push(await keeper.send("ponds/add", { details }));
  }

  return ids;
}
