#!/usr/bin/env node
// Which ways of arriving at an address open its stem, in a real browser.
import assert from "node:assert/strict";
import { describe, test } from "node:test";
import { setTimeout as sleep } from "node:timers/promises";
import { isDeepStrictEqual } from "node:util";
import { Browser, until } from "./support/chromium.mjs";

const uncut12 = { stem: "Spruce no. 12", address: "?stem=12", value: "€0.00", marks: "", asks: false };
const uncut345 = { ...uncut12, stem: "Spruce no. 345", address: "?stem=345" };
const cut345 = { ...uncut345, value: "€12.37" };
const checked345 = { ...cut345, marks: "13/100" };

function screen(tab) {
  return tab.run(`({
    stem: document.querySelector(".scene h2").textContent,
    address: location.search,
    value: document.querySelector(".tally div:last-child dd").textContent,
    marks: document.querySelector(".marks")?.textContent ?? "",
    asks: document.querySelector("dialog[open]")?.textContent.includes("Leave this stem?") ?? false,
  })`);
}

function comesToShow(tab, expected) {
  return until(JSON.stringify(expected), async () => {
    const shown = await screen(tab);
    if (!isDeepStrictEqual(shown, expected)) throw new Error(`it shows ${JSON.stringify(shown)}`);
    return true;
  });
}

// A page may draw her stem and only then leave it, so this looks again after a while.
async function settlesOn(tabs, expected) {
  for (const tab of tabs) await comesToShow(tab, expected);
  await sleep(300);
  for (const tab of tabs) assert.deepEqual(await screen(tab), expected);
}

async function workOn345(browser, left) {
  const tab = await browser.open("/?stem=345");
  await comesToShow(tab, uncut345);
  await tab.press("Cut 4.3 m");
  if (left == checked345) await tab.press("Check my cuts");
  await comesToShow(tab, left);
  return tab;
}

async function openOn12(browser) {
  const tab = await browser.open("/?stem=12");
  await comesToShow(tab, uncut12);
  return tab;
}

async function failToLoad(browser, load) {
  browser.isOffline = true;
  const tab = await load();
  await until("an error page", () => tab.run(`location.protocol == "chrome-error:"`));
  browser.isOffline = false;
  return tab;
}

async function leaveFor(tab, address) {
  await tab.type(address);
  return tab;
}

async function followPrerendered(tab) {
  await tab.show();
  await until("the tab to show", () => tab.run("!document.hidden"));
  await tab.press("No. 12");
  await until("the prerendered page", () => tab.run(`performance.getEntriesByType("navigation")[0].activationStart`));
  return tab;
}

// These leave a tab behind at no. 12, and return the step that brings it back.
const comebacks = {
  async "a tab that wakes"(browser) {
    await openOn12(browser);
    await browser.putToSleep("/?stem=12");
    return () => {};
  },
  async "a sleeping tab that's restored"(browser) {
    await openOn12(browser);
    await browser.putToSleep("/?stem=12");
    return () => browser.quitAndRestore();
  },
  async "a failed link's tab that wakes"(browser) {
    await failToLoad(browser, () => browser.open("/?stem=12"));
    await browser.putToSleep("/?stem=12");
    return () => {};
  },
  async "a reload that failed the first time"(browser) {
    const tab = await openOn12(browser);
    await failToLoad(browser, () => tab.reload().then(() => tab));
    return () => tab.reload();
  },
  async "Back"(browser) {
    const tab = await leaveFor(await openOn12(browser), "/links");
    return () => tab.go(-1);
  },
  async "Back without the browser's cache"(browser) {
    await leaveFor(await openOn12(browser), "/links");
    await browser.putToSleep("/links");
    return async () => {
      for (const tab of await browser.showAll(2)) {
        if (await until("its page", () => tab.run("location.pathname")) == "/links") await tab.go(-1);
      }
    };
  },
  async "Forward"(browser) {
    const tab = await browser.open("/links");
    await tab.press("No. 12");
    await comesToShow(tab, uncut12);
    await tab.go(-1);
    return () => tab.go(1);
  },
  async "Back to a link that failed"(browser) {
    const tab = await leaveFor(await failToLoad(browser, () => browser.open("/?stem=12")), "/links");
    return () => tab.go(-1);
  },
};

// These do what comes before she works on no. 345. Nothing may change until `visit`, which takes her
// to no. 12 and returns that tab.
const freshVisits = {
  async "a link"(browser) {
    const tab = await browser.open("/links");
    return { visit: () => tab.press("No. 12").then(() => tab) };
  },
  async "a link in a background tab"(browser) {
    return { visit: () => browser.open("/?stem=12", { background: true }) };
  },
  async "typing an address that the tab was at before"(browser) {
    const tab = await leaveFor(await openOn12(browser), "/links");
    return { visit: () => leaveFor(tab, "/?stem=12") };
  },
  async "reloading a link that failed"(browser) {
    const tab = await failToLoad(browser, () => browser.open("/?stem=12"));
    return { visit: () => tab.reload().then(() => tab) };
  },
  async "a link that's prerendered while she works"(browser) {
    let tab;
    return { meanwhile: async () => tab = await browser.prerender(), visit: () => followPrerendered(tab) };
  },
  async "a link that was prerendered while she was on its stem"(browser) {
    await openOn12(browser);
    const tab = await browser.prerender();
    return { visit: () => followPrerendered(tab) };
  },
};

describe("arrivals", { concurrency: 2 }, () => {
  for (const [work, left] of [["review", checked345], ["cut", cut345]]) {
    for (const [way, leaveBehind] of Object.entries(comebacks)) {
      test(`${way} shows her stem and her ${work}`, () => Browser.run(async browser => {
        const comeBack = await leaveBehind(browser);
        await workOn345(browser, left);
        await comeBack();
        await settlesOn(await browser.showAll(2), left);
      }));
    }

    for (const [way, prepare] of Object.entries(freshVisits)) {
      test(`${way} opens its stem, after her ${work}`, () => Browser.run(async browser => {
        const { meanwhile, visit } = await prepare(browser);
        const first = await workOn345(browser, left);
        await meanwhile?.();
        await settlesOn([first], left);
        const second = await visit();
        if (left == cut345) {
          await settlesOn([second], { ...left, asks: true });
          await second.press("Leave it");
        }

        await settlesOn([first, second], uncut12);
      }));
    }
  }

  test("Back doesn't bring up a link's question that she left unanswered", () => Browser.run(async browser => {
    const tab = await leaveFor(await workOn345(browser, cut345), "/?stem=12");
    await comesToShow(tab, { ...cut345, asks: true });
    await tab.type("/links");
    await tab.go(-1);
    await settlesOn([tab], cut345);
  }));

  test("a link that's loaded ahead of time waits until she follows it", () => Browser.run(async browser => {
    const first = await browser.open("/?stem=345");
    await comesToShow(first, uncut345);
    const second = await browser.prerender();
    await settlesOn([first], uncut345);
    await first.press("Cut 4.3 m");
    await followPrerendered(second);
    await settlesOn([second], { ...cut345, asks: true });
    await second.press("Leave it");
    await settlesOn([first, second], uncut12);
  }));
});
