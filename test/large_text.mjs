#!/usr/bin/env node
// With large text on a phone, every button can be read whole and pressed, and nothing scrolls
// sideways. This is a script because a page test can't set the browser's font size.
import assert from "node:assert/strict";
import fs from "node:fs";
import os from "node:os";
import { serve, withTab } from "./chromium.mjs";

const atTwenty = {
  shelf: { "royal-taster": { episode: 20 } },
  warnings: [["death", "flag"]],
  heads_ups: ["death"],
};

// Runs in the page. Waits until something matches, and has stopped moving.
async function waitFor(selector) {
  const deadline = Date.now() + 60_000;
  while (!document.querySelector(selector)) {
    if (Date.now() > deadline) throw new Error(`${location.pathname} never showed ${selector}`);
    await new Promise(requestAnimationFrame);
  }
  for (const _ of [1, 2]) await new Promise(requestAnimationFrame);
  for (const animation of document.getAnimations()) animation.finish();
}

// Runs in the page. Returns the words of each button that's wholly inside the shelf's card.
function buttonsInCard() {
  const card = document.querySelector("article").getBoundingClientRect();
  const isInside = (button) => {
    const box = button.getBoundingClientRect();
    return box.right <= card.right && button.scrollWidth <= button.clientWidth;
  };
  return [...document.querySelectorAll("article button")].filter(isInside).map((it) => it.innerText);
}

// Runs in the page.
function scrollsSideways() {
  return document.documentElement.scrollWidth > document.documentElement.clientWidth;
}

async function open(tab, reader, address) {
  await tab.run((text) => localStorage.setItem("reader", text), JSON.stringify(reader));
  await tab.visit(site + address);
  await tab.run(waitFor, "main :is(h1, h2)");
}

async function checkShelf(tab, size) {
  await open(tab, atTwenty, "/shelf");
  assert.equal(await tab.run(() => getComputedStyle(document.documentElement).fontSize), `${size}px`);
  const buttons = ["I finished episode 21", "Like it", "Love it", "Dropped it", "Remove"];
  assert.deepEqual(await tab.run(buttonsInCard), buttons, `My shelf cuts off a button at ${size}px.`);
  for (const address of ["/", "/shelf", "/warnings", "/series/royal-taster"]) {
    await open(tab, atTwenty, address);
    assert(!(await tab.run(scrollsSideways)), `${address} scrolls sideways at ${size}px.`);
  }
}

const site = await serve(process.env.SITE);
const profile = fs.mkdtempSync(`${os.tmpdir()}/large-text-`);
process.on("exit", () => fs.rmSync(profile, { recursive: true, force: true, maxRetries: 10 }));
await withTab(profile, async (tab) => {
  await tab.addTouchScreen();
  await tab.resize(390, 800);
  await tab.visit(`${site}/icon.svg`); // Storage can only be set from the site itself.
  for (const size of [24, 32]) {
    await tab.setFontSize(size);
    await checkShelf(tab, size);
  }
});
