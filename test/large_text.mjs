#!/usr/bin/env node
// With large text on a phone, every button can be read whole and pressed, and nothing scrolls
// sideways. This is a script because a page test can't set the browser's font size.
import assert from "node:assert/strict";
import { isDeepStrictEqual } from "node:util";
import { openAs, serve, withTab } from "./chromium.mjs";
import { clickAll, nextFrame, proposeLeap, type, waitUntil } from "./in_page.mjs";

const atTwenty = {
  shelf: { "royal-taster": { episode: 20 } },
  warnings: [["death", "flag"]],
  heads_ups: ["death"],
};

// She has the longest names, numbers and lines, and a save that gets the notice of damage.
const crowded = {
  shelf: {
    "midnight-pojangmacha": { episode: 86 },
    "plum-blossom-blade": { episode: 139, opinion: "loved" },
    "villainess-audit": { episode: 3, opinion: "dropped" },
  },
  stances: [["supernatural", "seek"], ["comedy", "seek"], ["enemies_to_lovers", "avoid"]],
  warnings: [["terminal_illness", "hide"], ["violence", "flag"], ["enemies_to_lovers", "flag"]],
  heads_ups: ["violence", "enemies_to_lovers"],
  min_free: 10,
  stray: true,
};

// Runs in the page. Waits until something matches, and has stopped moving.
async function waitFor(selector) {
  await waitUntil(() => document.querySelector(selector), selector);
  await nextFrame();
  await nextFrame();
  for (const animation of document.getAnimations()) animation.finish();
}

// Runs in the page. Returns the words of each button that's wholly inside the shelf's card.
function buttonsInCard() {
  const card = document.querySelector("article").getBoundingClientRect();
  const isInside = (button) => {
    const box = button.getBoundingClientRect();
    return box.right <= card.right && button.scrollWidth <= button.clientWidth;
  };
  const buttons = [...document.querySelectorAll("article button")];
  return buttons.filter(isInside).map((button) => button.innerText);
}

// Runs in the page.
function scrollsSideways() {
  return document.documentElement.scrollWidth > document.documentElement.clientWidth;
}

// Runs in the page. Lists the words and controls in `scope` that are cut off, spill out of their
// box or can't be pressed.
function faultsIn(scope) {
  const root = document.querySelector(scope);
  const faults = new Set();
  const isDrawn = (element) => element.checkVisibility({ visibilityProperty: true });
  const fits = (inner, outer) => outer.left - 1 <= inner.left && inner.right <= outer.right + 1;

  function expectNoTaller(inner, holder, name) {
    if (!holder) return;
    const [{ top, bottom }, outer] = [inner, holder].map((it) => it.getBoundingClientRect());
    if (top < outer.top - 1 || bottom > outer.bottom + 1) faults.add(`"${name}" is too tall`);
  }

  function expectWhole(box, holder, name) {
    for (let outer = holder; outer; outer = outer.parentElement) {
      const isBox = !["inline", "contents"].includes(getComputedStyle(outer).display);
      if (isBox && !fits(box, outer.getBoundingClientRect())) faults.add(`"${name}" doesn't fit`);
      if (outer.matches(":popover-open, dialog")) outer = document.body; // It floats over the rest.
    }
  }

  const texts = document.createTreeWalker(root, NodeFilter.SHOW_TEXT);
  while (texts.nextNode()) {
    const { data, parentElement } = texts.currentNode;
    const isForScreenReaders = parentElement.closest(`[style*="clip-path"]`);
    if (data === "" || isForScreenReaders || !isDrawn(parentElement)) continue;
    const range = new Range();
    range.selectNode(texts.currentNode);
    for (const box of range.getClientRects()) expectWhole(box, parentElement, data);
    expectNoTaller(range, parentElement.closest("button"), data);
  }

  const controls = [...root.querySelectorAll("button, a, summary, select, input")].filter(isDrawn);
  if (controls.length === 0) faults.add("there are no controls");
  for (const control of controls) {
    const panel = control.closest(".panel, dialog, :popover-open") ?? document.body;
    const name = control.ariaLabel || control.textContent || control.id;
    expectWhole(control.getBoundingClientRect(), panel, name);
    expectNoTaller(control, control.closest("[role=treeitem]"), name);
    control.scrollIntoView({ block: "center", behavior: "instant" });
    const { x, y, width, height } = control.getClientRects()[0];
    const isOnTop = control.contains(document.elementFromPoint(x + width / 2, y + height / 2));
    const isTooNarrow = width < (control.matches("[type=range]") ? 80 : 12);
    if (isTooNarrow || !(isOnTop || control.disabled)) faults.add(`"${name}" can't be pressed`);
  }
  return [...faults];
}

async function open(tab, reader, address) {
  await openAs(tab, reader, site, address);
  await tab.run(waitFor, "main :is(h1, h2)");
}

// Returns what's wrong with the part of the screen that's in `scope`, once `awaited` shows.
async function look(tab, awaited, scope = "body") {
  await tab.run(waitFor, awaited);
  const sideways = (await tab.run(scrollsSideways)) ? ["it scrolls sideways"] : [];
  return [...sideways, ...(await tab.run(faultsIn, scope))];
}

// Each of these stops opens the page afresh, and returns what's wrong there.

async function everyScreen(tab) {
  const visits = [
    ["newcomer", {}, "plum-blossom-blade"],
    ["crowded", crowded, "plum-blossom-blade"],
    ["atTwenty", atTwenty, "royal-taster"],
  ];
  const faults = [];
  for (const [who, reader, series] of visits) {
    for (const address of ["/", `/series/${series}`, "/warnings", "/shelf"]) {
      await open(tab, reader, address);
      await tab.run(clickAll, "summary");
      faults.push(...(await look(tab, "main")).map((fault) => `${address} (${who}): ${fault}`));
    }
  }
  return faults;
}

// `look` can't tell that a button is missing, or has lost its episode.
async function shelfButtons(tab) {
  await open(tab, atTwenty, "/shelf");
  const expected = ["I finished episode 21", "Like it", "Love it", "Dropped it", "Remove"];
  const whole = await tab.run(buttonsInCard);
  return isDeepStrictEqual(whole, expected) ? [] : [`the whole ones are ${whole.join(", ")}`];
}

async function undoOffer(tab) {
  await open(tab, crowded, "/shelf");
  await tab.run(clickAll, "article:first-of-type [aria-label^=Remove]");
  return look(tab, ".toast button", ".toast");
}

async function samplesQuestion(tab) {
  await open(tab, {}, "/shelf");
  await tab.run(clickAll, ".empty button");
  return look(tab, "dialog[open]", "dialog[open]");
}

async function friendsLines(tab) {
  await open(tab, crowded, "/series/midnight-pojangmacha");
  await tab.run(type, "#friend-episode", "8");
  return look(tab, "#friend li");
}

async function leapQuestion(tab) {
  await open(tab, atTwenty, "/series/royal-taster");
  await tab.run(proposeLeap);
  return look(tab, "dialog[open]", "dialog[open]");
}

async function themesOffered(tab) {
  await open(tab, crowded, "/warnings");
  await tab.run(clickAll, "#warn");
  return look(tab, "[role=option]", ":has(> [role=listbox])");
}

async function wrongAddress(tab) {
  await open(tab, {}, "/nowhere");
  return look(tab, "main");
}

async function themeTree(tab) {
  await tab.resize(390, 8000); // The tree draws only the rows that fit.
  await open(tab, crowded, "/");
  await tab.run(clickAll, ".unfold");
  do await tab.run(waitFor, "[role=treeitem]");
  while (await tab.run(clickAll, "[role=treeitem][aria-expanded=false]"));
  return look(tab, "[data-theme=addiction]", "aside");
}

// A new screen, fold or question needs a stop here.
const tour = [
  everyScreen, shelfButtons, undoOffer, samplesQuestion, friendsLines, leapQuestion, themesOffered,
  wrongAddress, themeTree,
];

const site = await serve(process.env.SITE);
await withTab(async (tab) => {
  await tab.addTouchScreen();
  for (const size of [16, 20, 24, 28, 32]) {
    await tab.setFontSize(size);
    const faults = [];
    for (const stop of tour) {
      await tab.resize(390, 800);
      faults.push(...(await stop(tab)).map((fault) => `${stop.name}: ${fault}`));
    }
    assert(faults.length === 0, `At ${size}px:\n${faults.join("\n")}`);

    // Otherwise a page that ignored the setting would pass.
    assert.equal(await tab.run(() => getComputedStyle(document.documentElement).fontSize), `${size}px`);
  }
});
