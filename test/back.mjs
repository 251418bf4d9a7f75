#!/usr/bin/env node
// Tests of Chromium's own Back and Forward, which bring a page back as it was left. A page test's
// `back` loads it afresh.
import { deepEqual, equal } from "node:assert/strict";
import { test } from "node:test";
import { setTimeout as sleep } from "node:timers/promises";
import { inChromium } from "./drivers/chromium.mjs";

const movedOn = `document.body.textContent.includes("Play has moved on in another tab or page.")`;

const inTab = (steps) => inChromium(process.env.SITE, async (open) => steps(await open("/")));

// The people carried, whether it's practice, the parties waiting, and the pause screen's number.
const weekShown = (tab) => tab.texts(".carried b, .practice, .queue .size, .week-number");

async function slice(tab, pier, people) {
  await tab.press(`${pier + 1}`);
  await tab.until(`document.activeElement.id === "party-${pier}" && document.querySelector(".blade")`);
  const steps = (people - await tab.read("document.activeElement.ariaValueNow")) / 2;
  for (let i = 0; i < Math.abs(steps); i++) await tab.press(steps < 0 ? "ArrowLeft" : "ArrowRight");
  await tab.press("Enter");
  await tab.until(`!document.querySelector("#party-${pier}")`);
}

test("Back to a running page doesn't bring back the week that was abandoned", () => inTab(async (tab) => {
  await slice(tab, 0, 5);
  await tab.visit("/?week=1742");
  await tab.choose("Abandon it");
  await slice(tab, 0, 11);
  await slice(tab, 1, 3);
  await tab.go(-1);
  await tab.until(movedOn);
  await sleep(2000);
  deepEqual(await weekShown(tab), ["44", "26", "Week 1742"]);
  await tab.reload();
  deepEqual(await weekShown(tab), ["44", "26", "Week 1742"]);
}));

test("Back and Forward undo no slice within a week", () => inTab(async (tab) => {
  await slice(tab, 0, 5);
  await tab.visit("/?week=7");
  await tab.choose("Cancel");
  await tab.choose("Back to the lake");
  await slice(tab, 1, 7);
  await tab.go(-1);
  await tab.until(movedOn);
  deepEqual(await weekShown(tab), ["42", "20", "Week 2096"]);
  await tab.choose("Back to the lake");
  await slice(tab, 2, 3);
  await tab.press("p");
  await tab.go(1);
  await tab.until(movedOn);
  deepEqual(await weekShown(tab), ["62", "Week 2096"]);
}));

test("Back to a paused page doesn't end practice", () => inTab(async (tab) => {
  await slice(tab, 0, 11);
  await tab.press("p");
  await tab.visit("/?week=2096");
  await tab.choose("Sail Tuesday again");
  await tab.choose("Sail it again");
  await tab.press("h");
  await tab.go(-1);
  await tab.until(movedOn);
  deepEqual(await weekShown(tab), ["0", "Practice", "24", "18", "20"]);
}));

test("a page carries on after Back if nothing has changed", () => inTab(async (tab) => {
  await slice(tab, 0, 5);
  await tab.visit("/?week=7");
  await tab.go(-1);
  await slice(tab, 1, 7);
  deepEqual(await weekShown(tab), ["42", "20"]);
  equal(await tab.read(movedOn), false);
}));
