#!/usr/bin/env node
// Runs a very bad day through the built server: 40 piers, 602 boats, 62 notices and 10 journeys.
// `stet test --scripts` starts it in an empty folder, and sets PROGRAM, PORT and URL.
import assert from "node:assert/strict";
import { spawn } from "node:child_process";
import { once } from "node:events";
import { setTimeout as sleep } from "node:timers/promises";

const admin = { email: "admin@example.com", password: "a-long-password" };
const days = ["monday", "tuesday", "wednesday", "thursday", "friday", "saturday", "sunday"];
const day = "2999-01-01";
const origin = process.env.URL;
let cookie = "";

async function waitForServer() {
  for (let tries = 0; tries < 300; tries++) {
    if (await fetch(`${origin}/healthz`).then((reply) => reply.ok, () => false)) return;
    await sleep(100);
  }
  assert.fail("The server didn't start.");
}

async function call(name, body) {
  const headers = { "content-type": "application/json", origin, cookie };
  const reply = await fetch(`${origin}/_calls/${name}`, { method: "POST", headers, body: JSON.stringify(body) });
  const text = await reply.text();
  assert.ok(reply.ok, `${name}: ${text}`);
  cookie ||= reply.headers.getSetCookie().map((line) => line.split(";")[0]).join("; ");
  return text && JSON.parse(text);
}

// The piers are three minutes apart, and so are the boats. Boat 41 sets out at 07:00.
async function enterLine() {
  for (let i = 0; i < 40; i++) await call("piers/add", { details: { name: `Pier ${i + 1}`, mark: i * 3 } });
  for (const direction of ["outbound", "inbound"]) {
    const first = { direction, departs: "05:00", days };
    await call("boats/add", { series: { first, repeat: { interval: 3, until: "20:00" } } });
  }
}

// These close Piers 2 to 30, and cancel Boats 13 to 45.
async function postNotices() {
  const post = (effect) => call("notices/post", { new: { effect, dates: { first: day, last: day } } });
  for (let boat = 45; boat >= 13; boat--) await post({ cancellation: { numbered: [boat] } });
  for (let pier = 2; pier <= 30; pier++) await post({ closure: { pier } });
}

async function checkJourneys() {
  for (let to = 31; to <= 40; to++) {
    await call("journeys/add", { journey: { name: `To ${to}`, from: 1, to, reaches: "07:00", days } });
  }

  console.time("replaying ten journeys");
  const { journeys } = await call("outlook/mine", { wanted: day });
  console.timeEnd("replaying ten journeys");
  assert.equal(journeys.length, 10);
  for (const { prospect } of journeys) {
    const { usual, trip, causes } = prospect.replayed;
    assert.equal(trip.sailing.boat, 46);
    assert.equal(trip.lands.at - usual.lands.at, 15);
    assert.deepEqual(causes.map((notice) => notice.number), [1, 2, 3, 4, 5]);
  }
}

const env = { ...process.env, ADMIN_EMAIL: admin.email, ADMIN_PASSWORD: admin.password };
const server = spawn(process.env.PROGRAM, { env, stdio: "ignore", timeout: 120_000 });
const stopped = once(server, "exit");
try {
  await waitForServer();
  await call("account/sign_in", admin);
  await enterLine();
  await postNotices();
  await checkJourneys();
} finally {
  server.kill();
  await stopped;
}
