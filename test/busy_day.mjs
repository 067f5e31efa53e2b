#!/usr/bin/env node
// Runs very bad days through the built server, with 40 piers, 602 boats and 10 journeys
// whose rider can come 180 minutes earlier.
// `stet test --scripts` starts it in an empty folder, and sets PROGRAM, PORT and URL.
import assert from "node:assert/strict";
import { spawn } from "node:child_process";
import { once } from "node:events";
import { setTimeout as sleep } from "node:timers/promises";

const admin = { email: "admin@example.com", password: "a-long-password" };
const days = ["monday", "tuesday", "wednesday", "thursday", "friday", "saturday", "sunday"];
const dayAt = (offset) => new Date(Date.UTC(2999, 0, 1 + offset)).toISOString().slice(0, 10);
const range = (first, last) => Array.from({ length: last - first + 1 }, (_, i) => first + i);
const origin = process.env.URL;
let cookie = "";

// An open page asks again every two seconds. This leaves room for a slow or busy machine.
const longestReplayMs = 10_000;

async function waitForServer() {
  for (let tries = 0; tries < 300; tries++) {
    if (await fetch(`${origin}/healthz`).then((reply) => reply.ok, () => false)) return;
    await sleep(100);
  }
  assert.fail("The server didn't start.");
}

async function call(name, body) {
  const headers = { "content-type": "application/json", origin, cookie };
  const reply = await fetch(`${origin}/_calls/${name}`, { method: "POST", headers, body: JSON.stringify(body) });
  const text = await reply.text();
  assert.ok(reply.ok, `${name}: ${text}`);
  cookie ||= reply.headers.getSetCookie().map((line) => line.split(";")[0]).join("; ");
  return text && JSON.parse(text);
}

// The piers are three minutes apart, and so are the boats. Boat 41 sets out at 07:00.
async function enterLine() {
  for (let i = 0; i < 40; i++) await call("piers/add", { details: { name: `Pier ${i + 1}`, mark: i * 3 } });
  for (const direction of ["outbound", "inbound"]) {
    const first = { direction, departs: "05:00", days };
    await call("boats/add", { series: { first, repeat: { interval: 3, until: "20:00" } } });
  }
}

async function saveJourneys() {
  for (const to of range(31, 40)) {
    const journey = { name: `To ${to}`, from: 1, to, reaches: "07:00", days, can_come_earlier: 180 };
    await call("journeys/add", { journey });
  }
}

// Posts a notice for each effect, and returns their numbers.
async function post(day, effects) {
  const numbers = [];
  for (const effect of effects) {
    numbers.push(await call("notices/post", { new: { effect, dates: { first: day, last: day } } }));
  }
  return numbers;
}

const cancelEach = (first, last) => range(first, last).map((boat) => ({ cancellation: { numbered: [boat] } }));
const delay = (boats, minutes, from_pier) => ({ delay: { boats, minutes, from_pier } });
const minuteFromEachPier = () => range(2, 30).map((pier) => delay({ matching: {} }, 1, pier));

const boatBefore = { boat: 40, minutesEarlier: 3 };

async function journeysInGoodTime(title, day) {
  const start = performance.now();
  const { journeys } = await call("outlook/mine", { wanted: day });
  const ms = Math.round(performance.now() - start);
  console.log(`${title}: ${ms} ms`);
  assert.ok(ms <= longestReplayMs, `${title}: the journeys took too long.`);
  assert.equal(journeys.length, 10);
  return journeys;
}

async function expectJourneys(title, day, { boat, minutesLater, blamed, offer = boatBefore }) {
  for (const { prospect, advice } of await journeysInGoodTime(title, day)) {
    const { usual, trip, causes } = prospect.replayed;
    assert.equal(trip.sailing.boat, boat);
    assert.equal(trip.lands.at - usual.lands.at, minutesLater);
    assert.deepEqual(causes.map((notice) => notice.number), blamed);
    const shown = advice.come_earlier;
    assert.deepEqual(shown ? { boat: shown.trip.sailing.boat, minutesEarlier: shown.minutes_earlier } : advice, offer);
  }
}

async function mostNoticesMissTheRider(day) {
  const blamed = await post(day, cancelEach(41, 45));
  await post(day, cancelEach(13, 40));
  await post(day, range(2, 30).map((pier) => ({ closure: { pier } })));
  const offer = { boat: 12, minutesEarlier: 87 };
  await expectJourneys("most notices miss the rider", day, { boat: 46, minutesLater: 15, blamed, offer });

  await post(day, cancelEach(1, 12));
  await expectJourneys("no earlier start helps", day, { boat: 46, minutesLater: 15, blamed, offer: "wont_help" });
}

async function boatsAreCanceledOneByOne(day) {
  const blamed = await post(day, cancelEach(41, 140));
  await post(day, cancelEach(342, 441));
  await expectJourneys("boats canceled one by one", day, { boat: 141, minutesLater: 300, blamed });
}

// Each kind of notice that can pile up beside those that matter, and whether it's for later days.
const piles = [
  ["other boats' cancellations", false, (i) => ({ cancellation: { numbered: [200 + i] } })],
  ["other boats' delays", false, (i) => delay({ numbered: [200 + i] }, 1 + (i % 180), 20)],
  ["other days' cancellations", true, () => ({ cancellation: { matching: {} } })],
  ["other days' delays", true, (i) => delay({ matching: {} }, 1 + (i % 180))],
  ["other days' closures on the way", true, () => ({ closure: { pier: 2 } })],
  ["other days' closures of the rider's pier", true, () => ({ closure: { pier: 1 } })],
];

async function noticesPileUp(offset) {
  const day = dayAt(offset);
  const blamed = await post(day, cancelEach(41, 50));
  for (const [title, isForLaterDays, effect] of piles) {
    const pile = [];
    for (const i of range(1, 300)) pile.push(...(await post(isForLaterDays ? dayAt(offset + i) : day, [effect(i)])));
    await expectJourneys(title, day, { boat: 51, minutesLater: 30, blamed });
    for (const number of pile) await call("notices/withdraw", { number });
  }
}

async function manyDelaysAddUp(day) {
  const blamed = await post(day, minuteFromEachPier());
  const offer = { boat: 31, minutesEarlier: 30 };
  await expectJourneys("many delays add up", day, { boat: 41, minutesLater: 29, blamed, offer });
}

async function delaysAreChangedOften(day) {
  let numbers = await post(day, minuteFromEachPier());
  for (const minutes of [...range(161, 180), 2]) {
    const successors = [];
    for (const number of numbers) successors.push(await call("notices/change_minutes", { number, minutes }));
    numbers = successors;
  }
  const offer = { boat: 21, minutesEarlier: 60 };
  await expectJourneys("delays changed often", day, { boat: 41, minutesLater: 58, blamed: numbers, offer });

  for (const number of numbers) await call("notices/withdraw", { number });
  await expectJourneys("and withdrawn once", day, { boat: 41, minutesLater: 0, blamed: [], offer: "not_needed" });
}

async function riderIsStranded(order, day, arrange) {
  const delays = minuteFromEachPier();
  const effects = arrange(delays, cancelEach(41, 301));
  const numbers = await post(day, effects);
  const journeys = await journeysInGoodTime(`stranded, ${order}`, day);
  for (const { journey, prospect, advice } of journeys) {
    const { trip, causes } = prospect.replayed;
    assert.equal(trip ?? null, null);
    assert.deepEqual(causes.map((notice) => notice.number), numbers.filter((_, i) => effects[i].cancellation));
    const offer = advice.come_earlier;
    assert.equal(offer.minutes_earlier, 30);
    assert.equal(offer.trip.sailing.boat, 31);
    assert.equal(offer.trip.lands.at % 1440, 8 * 60 + 29 + (journey.to - 31) * 3);
  }
  for (const number of numbers) await call("notices/withdraw", { number });
}

// The same numbers are drawn on every run.
let seed = 1;
const between = (low, high) => low + ((seed = (seed * 48271) % 2147483647) % (high - low + 1));
const oneOf = (items) => items[between(0, items.length - 1)];
const shuffled = (items) => items.map((item) => [between(0, 1e6), item]).sort((a, b) => a[0] - b[0]).map((it) => it[1]);

const setsOut = (boat) => new Date((297 + 3 * boat) * 60_000).toISOString().slice(11, 16);
const hoursOf = (first, last) => ({ from: setsOut(first), until: setsOut(last) });

const waysToStop = [
  (boat) => ({ cancellation: { numbered: [boat] } }),
  (boat) => ({ cancellation: { numbered: [boat, 301 + boat] } }),
  (boat) => ({ cancellation: { matching: { hours: hoursOf(boat, boat) } } }),
  (boat) => ({ closure: { pier: 1, hours: hoursOf(boat, boat) } }),
];

// Each of these touches most of the stopped boats. No two are alike, since `i` differs.
const wideNotices = [
  ["short delays", (i) => delay({ matching: { hours: hoursOf(1, 301 + i) } }, between(1, 3), between(2, 30))],
  ["long delays", (i) => delay({ matching: { hours: hoursOf(1, 280 - i) } }, between(61, 180), between(2, 30))],
  ["delays from the start", (i) => delay({ matching: { hours: hoursOf(41, 301 + i) } }, 1)],
  ["cancellations", (i) => ({ cancellation: { numbered: range(42 + i, 290).filter(() => between(0, 3) > 0) } })],
  ["closures", (i) => ({ closure: { pier: oneOf([1, 1, between(31, 40)]), hours: hoursOf(42 + i, between(200, 290)) } })],
];

// Hundreds of boats are stopped one by one, and tens of other notices might each be to blame too.
// Those are posted first, which is the slowest order, since the later ones are then the needed ones.
async function drawnDays(day) {
  for (const [title, wide] of wideNotices) {
    const stoppages = range(41, oneOf([290, 301])).map((boat) => oneOf(waysToStop)(boat));
    const numbers = await post(day, [...range(1, between(20, 30)).map(wide), ...shuffled(stoppages)]);
    await journeysInGoodTime(`stopped boats and ${title}`, day);
    for (const number of numbers) await call("notices/withdraw", { number });
  }
}

const env = { ...process.env, ADMIN_EMAIL: admin.email, ADMIN_PASSWORD: admin.password };
const server = spawn(process.env.PROGRAM, { env, stdio: "ignore", timeout: 240_000 });
const serverExit = once(server, "exit");
try {
  await waitForServer();
  await call("account/sign_in", admin);
  await enterLine();
  await saveJourneys();
  await mostNoticesMissTheRider(dayAt(0));
  await noticesPileUp(1);
  await boatsAreCanceledOneByOne(dayAt(2));
  await manyDelaysAddUp(dayAt(3));
  await delaysAreChangedOften(dayAt(5));
  await drawnDays(dayAt(5));
  await riderIsStranded("delays first", dayAt(5), (delays, canceled) => [...delays, ...canceled]);
  await riderIsStranded("cancellations first", dayAt(5), (delays, canceled) => [...canceled, ...delays]);
  await riderIsStranded("in any order", dayAt(5), (delays, canceled) => shuffled([...delays, ...canceled]));
} finally {
  server.kill();
  await serverExit;
}
