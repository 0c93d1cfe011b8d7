#!/usr/bin/env node
// Which ways of arriving at an address open its stem, in a real browser.
import assert from "node:assert/strict";
import { test } from "node:test";
import { setTimeout as sleep } from "node:timers/promises";
import { isDeepStrictEqual } from "node:util";
import { Browser, until } from "./support/chromium.mjs";

const uncut12 = { stem: "Spruce no. 12", address: "?stem=12", value: "€0.00", marks: "", asks: false };
const uncut345 = { ...uncut12, stem: "Spruce no. 345", address: "?stem=345" };
const cut345 = { ...uncut345, value: "€12.37" };
const checked345 = { ...cut345, marks: "13/100" };

function screen(tab) {
  return tab.run(`({
    stem: document.querySelector(".scene h2").textContent,
    address: location.search,
    value: document.querySelector(".tally div:last-child dd").textContent,
    marks: document.querySelector(".marks")?.textContent ?? "",
    asks: document.querySelector("dialog[open]")?.textContent.includes("Leave this stem?") ?? false,
  })`);
}

function comesToShow(tab, expected) {
  return until(JSON.stringify(expected), async () => {
    const shown = await screen(tab);
    if (!isDeepStrictEqual(shown, expected)) throw new Error(`it shows ${JSON.stringify(shown)}`);
    return true;
  });
}

// A page may draw her stem and only then leave it, so this looks again after a while.
async function settlesOn(tabs, expected) {
  for (const tab of tabs) await comesToShow(tab, expected);
  await sleep(300);
  for (const tab of tabs) assert.deepEqual(await screen(tab), expected);
}

async function workOn345(browser, left) {
  const tab = await browser.open("/?stem=345");
  await comesToShow(tab, uncut345);
  await tab.press("Cut 4.3 m");
  if (left == checked345) await tab.press("Check my cuts");
  await comesToShow(tab, left);
  return tab;
}

for (const left of [checked345, cut345]) {
  for (const isRestored of [false, true]) {
    test(`a sleeping tab that's ${isRestored ? "restored" : "woken"} keeps her ${left.marks ? "review" : "cut"}`, () =>
      Browser.run(async browser => {
        await comesToShow(await browser.open("/?stem=12"), uncut12);
        await browser.putToSleep("/?stem=12");
        await workOn345(browser, left);
        if (isRestored) await browser.quitAndRestore();
        await settlesOn(await browser.showAll(2), left);
      }));
  }
}
