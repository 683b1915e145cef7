#!/usr/bin/env node
// A screen stays up until the next one's code has come, which can be long after its form was saved.
import assert from "node:assert/strict";
import { suite, test } from "node:test";
import { setTimeout as sleep } from "node:timers/promises";
import { withTab } from "./browser.mjs";

// The cases mostly wait, so they run a few at a time, once all have been listed.
const cases = new Map();

const save = "Save the outing";
const oldOuting = "May 2, 2026 Gate → Saddle 12.0 km 2 1 part of the way";
const gateToPine = "Mar 13, 2027 Gate → Pine 4.0 km 1";
const saddleToTemple = "Mar 13, 2027 Saddle → Temple 3.0 km 1";

function slowDown(tab) {
  const speeds = { latency: 2000, downloadThroughput: 50_000, uploadThroughput: 50_000 };
  return tab.send("Network.emulateNetworkConditions", { offline: false, ...speeds });
}

async function log(tab) {
  await tab.waitFor("log", async () => (await tab.texts("h1"))[0] == "Outings");
  return tab.texts("tbody tr");
}

async function enterGateToPine(tab) {
  await tab.click("Record an outing");
  await tab.enter("Came onto the ridge at", "Gate (km 0.0)");
  await tab.enter("Left the ridge at", "Pine (km 4.0)");
  await tab.click("Cy");
}

async function saveAndPressAgain(tab) {
  await tab.click(save);
  await sleep(1000);
  await tab.run(save => labeled(save)?.click(), save);
}

cases.set("an outing is saved once, and again only if it's entered afresh", async tab => {
  await slowDown(tab);
  await tab.visit("/");
  await enterGateToPine(tab);
  await saveAndPressAgain(tab);
  assert.deepEqual(await log(tab), [gateToPine, oldOuting]);
  await enterGateToPine(tab);
  await tab.click(save);
  assert.deepEqual(await log(tab), [gateToPine, gateToPine, oldOuting]);
});

cases.set("a planned day's form doesn't complain of its own save", async tab => {
  await slowDown(tab);
  await tab.visit("/outings/planned/2027-03-13");
  await tab.click("Cy");
  await saveAndPressAgain(tab);
  assert.deepEqual(await tab.texts(".alert"), []);
  assert.deepEqual(await log(tab), [saddleToTemple, oldOuting]);
  await tab.click("Programme");
  await tab.waitFor("programme", () => tab.has("Add a day"));
  assert.deepEqual(await tab.texts(".trip h2"), ["Pine → Saddle", "Pine → Gate"]);
});

// Each kind of outing form, and the log once Cy is ticked on it.
const forms = [
  ["/outings/new?up=6&down=7", [gateToPine, oldOuting]],
  ["/outings/planned/2027-03-13", [saddleToTemple, oldOuting]],
  ["/outings/4", ["May 2, 2026 Gate → Saddle 12.0 km 3 1 part of the way"]],
];

const presses = {
  "a double click": tab => tab.click(save, 2),
  "a second press": saveAndPressAgain,
  "three at once": tab => tab.run(save => {
    for (const button of Array(3).fill(labeled(save))) button.click();
  }, save),
};

for (const [address, expected] of forms) {
  for (const [name, press] of Object.entries(presses)) {
    cases.set(`${address} makes one change for ${name}, after a refusal`, async tab => {
      const release = tab.holdCode("Find an outing");
      await tab.visit(address);
      await tab.click("Cy");
      const date = await tab.run(() => labeled("Date").control.value);
      await tab.enter("Date", "2027-03-14");
      await tab.click(save);
      assert.match((await tab.texts(".alert")).join(), /hasn't come yet/);
      await tab.enter("Date", date);

      await press(tab);
      assert.notDeepEqual(await tab.texts("h1"), ["Outings"], "the log wasn't held back");
      assert.deepEqual(await tab.texts(".alert"), []);
      assert.deepEqual(await tab.texts("main :is(input, select):enabled"), [], "entries would be lost");
      assert.equal(await tab.run(() => labeled("Undo").disabled), false);
      release();
      assert.deepEqual(await log(tab), expected);
      await tab.click("Undo");
      assert.deepEqual(await log(tab), [oldOuting]);
      assert.equal(await tab.run(() => labeled("Undo").disabled), true);
    });
  }
}

suite("saving on a slow connection", { concurrency: 3 }, () => {
  for (const [title, steps] of cases) test(title, () => withTab(steps));
});
