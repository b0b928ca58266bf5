#!/usr/bin/env node
// Runs the built server for a tower of 1,000 residents and 100 cubbies, which is busy enough that
// the wall fills up. It checks each suggestion, correction and pickup against its own record of the
// shelves.
import assert from "node:assert/strict";
import { spawn } from "node:child_process";
import { once } from "node:events";
import { mkdtempSync, rmSync } from "node:fs";
import { tmpdir } from "node:os";
import { join } from "node:path";
import { setTimeout as sleep } from "node:timers/promises";

const deliveryCount = Number(process.env.DELIVERIES ?? 700);
const capacity = 4;
const manager = { email: "manager@example.com", password: "a-long-password" };
let cookie = "";

async function call(name, args = {}, status = 200) {
  const reply = await fetch(`${process.env.URL}/_calls/${name}`, {
    method: "POST",
    headers: { "content-type": "application/json", cookie },
    body: JSON.stringify(args),
  });
  const body = await reply.text();
  assert.equal(reply.status, status, `${name}: ${body}`);
  cookie ||= reply.headers.getSetCookie().map((line) => line.split(";")[0]).join("; ");
  return JSON.parse(body);
}

async function waitForServer() {
  for (let tries = 0; tries < 300; tries++) {
    if (await fetch(`${process.env.URL}/healthz`).then((reply) => reply.ok, () => false)) return;
    await sleep(100);
  }
  assert.fail("the server didn't start");
}

async function setUp() {
  await call("account/sign_in", manager);
  for (const label of ["A", "B"]) await call("cubbies/add", { label, count: 50, capacity });
  const surnames = ["Kim", "Lee", "Patel", "Garcia", "Smith", "Nguyen", "Okafor"];
  const lines = Array.from({ length: 1000 }, (_, i) => `Resident ${i}, ${surnames[i % 7]}, ${i}`);
  await call("residents/add_list", { text: lines.join("\n") });
}

async function deliver(shelves, owner) {
  const isNamesake = (other) => other !== owner && other.details.surname === owner.details.surname;
  const suitable = [...shelves.values()].filter((it) => it.length < capacity && !it.some(isNamesake));
  const theirs = suitable.filter((it) => it.includes(owner));
  const expected = theirs.length > 0 ? theirs : suitable;

  const { suggested_id } = await call("deliveries/plan", { owner_id: owner.id });
  const shelf = shelves.get(suggested_id);
  assert.ok(shelf ? expected.includes(shelf) : expected.length === 0, "a suggestion is wrong");

  const description = { carrier: "ups", shape: "box" };
  const id = await call("deliveries/log", { resident_id: owner.id, cubby_id: suggested_id, description });
  shelf?.push(owner);
  owner.waiting = (owner.waiting ?? 0) + 1;
  return { id, owner, shelf: shelf ?? [owner] };
}

// Returns whether it was accepted.
async function correct({ id, owner, shelf }, right) {
  const at = shelf.indexOf(owner);
  const meetsNamesake = shelf.some((other, i) => i !== at && other !== right && other.details.surname === right.details.surname);
  const isAllowed = right !== owner && !meetsNamesake;
  await call("desk/correct", { id, resident_id: right.id }, isAllowed ? 200 : 400);
  if (!isAllowed) return false;

  shelf[at] = right;
  owner.waiting -= 1;
  right.waiting = (right.waiting ?? 0) + 1;
  return true;
}

async function collect(shelves, owner) {
  const { stops } = await call("pickups/prepare", { collector_id: owner.id });
  const parcel_ids = stops.flatMap((stop) => stop.parcels.map((parcel) => parcel.id));
  assert.equal(parcel_ids.length, owner.waiting);

  await call("pickups/hand_over", { collector_id: owner.id, parcel_ids });
  for (const [id, shelf] of shelves) shelves.set(id, shelf.filter((other) => other !== owner));
  owner.waiting = 0;
}

// The manager lives here too, and a standing neighbor takes all that has piled up for them.
async function collectBacklog(neighbor) {
  const details = { given_name: "The", surname: "Manager", unit: "0", email: manager.email };
  const delivery = { resident_id: await call("residents/add", { details }), description: { carrier: "ups", shape: "box" } };
  for (let i = 0; i < 40; i++) await Promise.all(Array.from({ length: 50 }, () => call("deliveries/log", delivery)));

  await call("standing/choose", { neighbor_id: neighbor.id, first_day: "0000-01-01", last_day: "9999-12-31" });
  const { stops } = await call("pickups/prepare", { collector_id: neighbor.id });
  const errands = stops.flatMap((stop) => stop.parcels).filter((parcel) => parcel.neighbor?.is_standing);
  assert.equal(errands.length, 2000);

  await call("pickups/hand_over", { collector_id: neighbor.id, parcel_ids: errands.map((parcel) => parcel.id) });
  assert.deepEqual((await call("my_parcels/overview")).waiting, []);
}

// This is close to the largest request that the server takes.
async function pasteLongList() {
  const text = Array.from({ length: 65_000 }, (_, i) => `"Jo","King, Jr.",${i}`).join("\n");
  assert.equal(await call("residents/add_list", { text }), 65_000);
  assert.equal(await call("residents/add_list", { text }), 0);
}

async function run() {
  await waitForServer();
  await setUp();
  const residents = await call("residents/list");
  const shelves = new Map((await call("cubbies/wall")).map((cubby) => [cubby.id, []]));

  let seed = 1, mistakeCount = 0;
  for (let i = 0; i < deliveryCount; i++) {
    seed = (seed * 48271) % 2147483647;
    const owner = residents[seed % residents.length];
    const parcel = await deliver(shelves, owner);
    if (i % 5 === 0) await collect(shelves, owner);
    if (i % 5 === 1 && (await correct(parcel, residents[(seed >> 10) % residents.length]))) mistakeCount++;
  }

  const waiting = await call("desk/waiting");
  const history = await call("history/list", { query: { search: "ups" } });
  assert.equal(waiting.length + history.total, deliveryCount + mistakeCount);
  await collectBacklog(residents[0]);
  await pasteLongList();
}

const data = mkdtempSync(join(tmpdir(), "package-room-"));
const settings = { DATA: data, SMTP: "log", ADMIN_EMAIL: manager.email, ADMIN_PASSWORD: manager.password };
const server = spawn(process.env.PROGRAM, { env: { ...process.env, ...settings }, stdio: "ignore", timeout: 300_000 });
const exited = once(server, "exit");
try {
  await run();
} finally {
  server.kill();
  await exited;
  rmSync(data, { recursive: true });
}
