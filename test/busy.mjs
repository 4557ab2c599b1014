#!/usr/bin/env node
// Gives the built server five years of daily entries from two founders, and checks that the split is
// right and that each screen's query still answers promptly, even with thousands waiting for a vouch.
// Then it pays one of them back for thousands of entries at once, and vouches for thousands more.
// Last come thousands of matching repayments, and a lead who is demoted with 500 invitations out.
import assert from "node:assert/strict";
import { spawn } from "node:child_process";
import { mkdtempSync, rmSync } from "node:fs";
import { tmpdir } from "node:os";
import { join } from "node:path";
import { setTimeout as sleep } from "node:timers/promises";

const days = 1826;
const loans = 2000;
const purchases = 2000;
const invitations = 500;
const password = "a-long-password";
const { PROGRAM, PORT, URL: origin } = process.env;
const folder = mkdtempSync(join(tmpdir(), "ledger-"));
const server = spawn(PROGRAM, [], {
  env: {
    PORT,
    DATA: join(folder, "data"),
    SMTP: "log",
    ADMIN_EMAIL: "ada@example.com",
    ADMIN_PASSWORD: password,
  },
  timeout: 300_000,
});

let log = "";
for (const stream of [server.stdout, server.stderr]) stream.on("data", text => (log += text));

try {
  await until(() => fetch(`${origin}/healthz`).then(reply => reply.ok, () => false));
  const [ada, bo] = await setUpCompany();
  await Promise.all([logEveryDay(ada, bo, 6), logEveryDay(bo, ada, 2.5)]);
  await checkScreens(ada);
  await checkCopies(ada, bo);
  await checkCorrection(ada);
  await checkPayout(ada, bo);
  await checkVouchingInOneGo(ada, bo);
  await checkCopiedPayments(ada, bo);
  await checkDemotion(ada, bo);
} finally {
  server.kill();
  await new Promise(resolve => server.on("close", resolve));
  rmSync(folder, { recursive: true });
}

async function setUpCompany() {
  const ada = await signIn("ada@example.com");
  const rates = { hours: 100, spending: 4, equipment: 2 };
  await ada("periods/add", { period: { name: "Garage", starts: "2020-01-01", rates } });
  await ada("people/invite", { name: "Bo", email: "bo@example.com", role: "founder" });
  const [, code] = await until(() => log.match(/\/reset#([\w.-]+)/));
  await post("reset/set_password", { code, password });
  return [ada, await signIn("bo@example.com")];
}

async function logEveryDay(founder, voucher, amount) {
  await inBatches(days, async offset => {
    const day = dayAt(offset);
    const id = await founder("entries/log", { logged: { description: "Optics", amount, day } });
    await voucher("vouching/vouch", { seen: { id, revision: 0 } });
  });
}

async function checkScreens(founder) {
  const { founders, snapshots } = await promptly(founder, "ownership/timeline", {});
  assert.deepEqual(founders.map(it => it.points), [600 * days, 250 * days]);
  assert.equal(snapshots.length, days);
  const found = await promptly(founder, "ledger/search", { query: { search: "optics" } });
  assert.equal(found.points, 850 * days);
  assert.equal(await promptly(founder, "inbox/count", {}), 0);
}

// Bo logs each day's work a second time, and then one purchase as many times again.
async function checkCopies(ada, bo) {
  const ids = [];
  await inBatches(days, async offset => {
    const work = { description: "Again", amount: 2.5, day: dayAt(offset) };
    const parts = { kind: "spending", description: "Lens", amount: 9, day: dayAt(0) };
    await bo("entries/log", { logged: work });
    ids.push(await bo("entries/log", { logged: parts }));
  });

  ids.sort(); // That puts them in the order that they were logged.
  const inbox = await promptly(ada, "inbox/list", {});
  const twins = inbox.filter(it => it.tray === "to_vouch").map(it => it.entry.twin);
  assert.equal(twins.filter(twin => twin.description === "Optics").length, days);
  assert.equal(twins.filter(twin => twin.id === ids[0]).length, days - 1);
  assert.equal((await promptly(ada, "entries/one", { id: ids[0] })).twin.id, ids[1]);
}

async function checkCorrection(ada) {
  assert.deepEqual(await promptly(ada, "periods/correctable", {}), ["equipment"]);
  const [was] = await ada("periods/list", {});
  const now = { ...was, rates: { ...was.rates, equipment: 3 } };
  await promptly(ada, "periods/change", { starts: was.starts, change: { was, now } });
  const { happenings } = await promptly(ada, "history/recent", {});
  assert.deepEqual(happenings[0].about, { company: { changed_period: [was, now] } });
}

// Each text is as long as it may be, since each part saves its entry again.
async function checkPayout(ada, bo) {
  const [description, notes] = ["🔭".repeat(120), "🔭".repeat(2000)];
  await inBatches(loans, async n => {
    const logged = { kind: "equipment", description, notes, amount: 10, day: dayAt(n % days) };
    await ada("vouching/vouch", { seen: { id: await bo("entries/log", { logged }), revision: 0 } });
  });

  const [, before] = await ada("ownership/standings", {});
  const total = 10 * loans - 1;
  const terms = { founder_id: before.id, kind: "equipment", total, day: dayAt(days), note: notes };
  const waiting = await bo("inbox/count", {});
  for (const step of ["drop", "confirm"]) {
    const { fits } = await promptly(ada, "payouts/preview", { terms });
    assert.equal(fits.points, 3 * total);
    const id = await promptly(ada, "payouts/record", { seen: fits.plan });
    assert.equal(await promptly(bo, "inbox/count", {}), waiting + 1);
    assert.equal((await promptly(bo, "inbox/payouts_to_confirm", {})).length, 1);
    assert.equal((await promptly(bo, "payouts/one", { id })).parts.length, loans);
    await promptly(bo, `payouts/${step}`, { id });
  }

  const [, after] = await promptly(ada, "ownership/standings", {});
  assert.equal(after.points, before.points - 3 * total);
  assert.equal((await promptly(ada, "owed/balances", {})).at(-1).left, 1);
  assert.equal((await promptly(ada, "payouts/list", {})).length, 1);
  const { happenings } = await promptly(ada, "history/recent", {});
  const steps = happenings.slice(0, 5).map(it => it.about.payout?.act.step);
  assert.deepEqual(steps, ["confirmed", "recorded", "dropped", "recorded", undefined]);
}

// The texts are as long as they may be here too. The copies from earlier are still waiting.
async function checkVouchingInOneGo(ada, bo) {
  const [description, notes] = ["🔬".repeat(120), "🔬".repeat(2000)];
  await inBatches(purchases, async n => {
    const amount = n + 1;
    await bo("entries/log", { logged: { kind: "spending", description, notes, amount, day: dayAt(1) } });
  });

  const [, before] = await ada("ownership/standings", {});
  const points = (4 * purchases * (purchases + 1)) / 2;
  const found = await promptly(ada, "bulk_vouching/preview", { query: { search: "🔬 bo" } });
  const batch = await promptly(ada, "bulk_vouching/preview", { query: {} });
  assert.deepEqual(found.entries, batch.entries);
  assert.deepEqual(batch.people.map(it => [it.entry_count, it.points]), [[purchases, points]]);
  assert.equal(batch.possible_copies, 2 * days);

  assert.equal(await promptly(ada, "bulk_vouching/vouch", { shown: batch.entries }), purchases);
  assert.equal(await promptly(ada, "bulk_vouching/vouch", { shown: batch.entries }), 0);
  assert.equal((await ada("ownership/standings", {}))[1].points, before.points + points);
  assert.equal(await promptly(ada, "inbox/count", {}), 2 * days);
  await promptly(ada, "history/recent", {});
}

// Ada records the same repayment on each of the purchases that she has just vouched for.
async function checkCopiedPayments(ada, bo) {
  const payment = { amount: 1, day: dayAt(days) };
  const items = await ada("inbox/list", {});
  const vouched = items.filter(it => it.entry.contribution.description.startsWith("🔬"));
  await inBatches(vouched.length, async n => {
    await ada("repayments/record", { seen: vouched[n].entry.version, payment });
  });

  const waiting = (await promptly(bo, "inbox/list", {})).filter(it => it.tray === "to_confirm");
  assert.equal(waiting.filter(it => it.entry.proposal_twin).length, purchases);
  const [first, second] = waiting.map(it => it.entry.version.id);
  const { proposal_twin } = await promptly(bo, "entries/one", { id: first });
  assert.deepEqual(proposal_twin, { waiting_on: second });
}

async function checkDemotion(ada, bo) {
  const [, { id }] = await ada("people/list", {});
  await ada("people/set_role", { id, role: "lead" });
  for (let n = 0; n < invitations; n++) {
    await bo("people/invite", { name: `Guest ${n}`, email: `guest${n}@example.com`, role: "lead" });
  }

  await promptly(ada, "people/set_role", { id, role: "founder" });
  assert.equal((await ada("people/list", {})).length, 2);
}

// Each save waits for the disk, and those that arrive together share that wait.
async function inBatches(count, step) {
  for (let first = 0; first < count; first += 8) {
    await Promise.all(Array.from({ length: Math.min(8, count - first) }, (_, i) => step(first + i)));
  }
}

function dayAt(offset) {
  return new Date(Date.UTC(2020, 0, 1 + offset)).toISOString().slice(0, 10);
}

async function promptly(founder, name, args) {
  const start = performance.now();
  const result = await founder(name, args);
  const ms = Math.round(performance.now() - start);
  console.log(`${name}: ${ms} ms`);
  assert.ok(ms < 3000, `${name} took ${ms} ms`);
  return result;
}

// Returns a function that calls an export as this person.
async function signIn(email) {
  const reply = await post("account/sign_in", { email, password });
  const cookie = reply.headers.getSetCookie().map(line => line.split(";")[0]).join("; ");
  return async (name, args) => (await post(name, args, cookie)).json();
}

async function post(name, args, cookie = "") {
  const headers = { "content-type": "application/json", origin, cookie };
  const body = JSON.stringify(args);
  const reply = await fetch(`${origin}/_calls/${name}`, { method: "POST", headers, body });
  if (!reply.ok) throw new Error(`${name}: ${reply.status} ${await reply.text()}`);
  return reply;
}

async function until(find) {
  for (let tries = 0; tries < 300; tries++) {
    const found = await find();
    if (found) return found;
    await sleep(100);
  }
  throw new Error(`Gave up waiting. The server logged:\n${log}`);
}
