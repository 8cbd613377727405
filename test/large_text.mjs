#!/usr/bin/env node
// With large text on a phone, every button can be read whole and pressed, and nothing scrolls
// sideways. This is a script because a page test can't set the browser's font size.
import assert from "node:assert/strict";
import { openAs, serve, withTab } from "./chromium.mjs";
import { clickAll, nextFrame, proposeLeap, type, waitUntil } from "./in_page.mjs";

const atTwenty = {
  shelf: { "royal-taster": { episode: 20 } },
  warnings: [["death", "flag"]],
  heads_ups: ["death"],
};

// She has the longest names, numbers and lines, and a save that gets the notice of damage.
const crowded = {
  shelf: {
    "midnight-pojangmacha": { episode: 86 },
    "plum-blossom-blade": { episode: 139, opinion: "loved" },
    "villainess-audit": { episode: 3, opinion: "dropped" },
  },
  stances: [["supernatural", "seek"], ["comedy", "seek"], ["enemies_to_lovers", "avoid"]],
  warnings: [["terminal_illness", "hide"], ["violence", "flag"], ["enemies_to_lovers", "flag"]],
  heads_ups: ["violence", "enemies_to_lovers"],
  min_free: 10,
  stray: true,
};

// Runs in the page. Waits until something matches, and has stopped moving.
async function waitFor(selector) {
  await waitUntil(() => document.querySelector(selector), selector);
  await nextFrame();
  await nextFrame();
  for (const animation of document.getAnimations()) animation.finish();
}

// Runs in the page. Returns the words of each button that's wholly inside the shelf's card.
function buttonsInCard() {
  const card = document.querySelector("article").getBoundingClientRect();
  const isInside = (button) => {
    const box = button.getBoundingClientRect();
    return box.right <= card.right && button.scrollWidth <= button.clientWidth;
  };
  const buttons = [...document.querySelectorAll("article button")];
  return buttons.filter(isInside).map((button) => button.innerText);
}

// Runs in the page.
function scrollsSideways() {
  return document.documentElement.scrollWidth > document.documentElement.clientWidth;
}

// Runs in the page. Lists the words and controls in `scope` that are cut off, spill out of their
// box or can't be pressed.
function faultsIn(scope) {
  const root = document.querySelector(scope);
  const faults = new Set();
  const isDrawn = (element) => element.checkVisibility({ visibilityProperty: true });
  const fits = (inner, outer) => outer.left - 1 <= inner.left && inner.right <= outer.right + 1;

  function expectNoTaller(inner, holder, name) {
    if (!holder) return;
    const [{ top, bottom }, outer] = [inner, holder].map((it) => it.getBoundingClientRect());
    if (top < outer.top - 1 || bottom > outer.bottom + 1) faults.add(`"${name}" is too tall`);
  }

  function expectWhole(box, holder, name) {
    for (let outer = holder; outer; outer = outer.parentElement) {
      const isBox = !["inline", "contents"].includes(getComputedStyle(outer).display);
      if (isBox && !fits(box, outer.getBoundingClientRect())) faults.add(`"${name}" doesn't fit`);
      if (outer.matches(":popover-open, dialog")) outer = document.body; // It floats over the rest.
    }
  }

  const texts = document.createTreeWalker(root, NodeFilter.SHOW_TEXT);
  while (texts.nextNode()) {
    const { data, parentElement } = texts.currentNode;
    const isForScreenReaders = parentElement.closest(`[style*="clip-path"]`);
    if (data === "" || isForScreenReaders || !isDrawn(parentElement)) continue;
    const range = new Range();
    range.selectNode(texts.currentNode);
    for (const box of range.getClientRects()) expectWhole(box, parentElement, data);
    expectNoTaller(range, parentElement.closest("button"), data);
  }

  const controls = [...root.querySelectorAll("button, a, summary, select, input")].filter(isDrawn);
  if (controls.length === 0) faults.add("there are no controls");
  for (const control of controls) {
    const panel = control.closest(".panel, dialog, :popover-open") ?? document.body;
    const name = control.ariaLabel || control.textContent || control.id;
    expectWhole(control.getBoundingClientRect(), panel, name);
    expectNoTaller(control, control.closest("[role=treeitem]"), name);
    control.scrollIntoView({ block: "center", behavior: "instant" });
    const { x, y, width, height } = control.getClientRects()[0];
    const isOnTop = control.contains(document.elementFromPoint(x + width / 2, y + height / 2));
    const isTooNarrow = width < (control.matches("[type=range]") ? 80 : 12);
    if (isTooNarrow || !(isOnTop || control.disabled)) faults.add(`"${name}" can't be pressed`);
  }
  return [...faults];
}

async function open(tab, reader, address) {
  await openAs(tab, reader, site, address);
  await tab.run(waitFor, "main :is(h1, h2)");
}

async function checkShelf(tab, size) {
  await open(tab, atTwenty, "/shelf");
  assert.equal(await tab.run(() => getComputedStyle(document.documentElement).fontSize), `${size}px`);
  const buttons = ["I finished episode 21", "Like it", "Love it", "Dropped it", "Remove"];
  assert.deepEqual(await tab.run(buttonsInCard), buttons, `My shelf cuts off a button at ${size}px.`);
  for (const address of ["/", "/shelf", "/warnings", "/series/royal-taster"]) {
    await open(tab, atTwenty, address);
    assert(!(await tab.run(scrollsSideways)), `${address} scrolls sideways at ${size}px.`);
  }
}

// Returns what's wrong on each screen, with each of its folds, lists and questions open in turn.
async function tour(tab) {
  const faults = [];
  const look = async (name, awaited, scope = "body") => {
    await tab.run(waitFor, awaited);
    if (await tab.run(scrollsSideways)) faults.push(`${name}: it scrolls sideways`);
    faults.push(...(await tab.run(faultsIn, scope)).map((fault) => `${name}: ${fault}`));
  };

  for (const [who, reader] of Object.entries({ newcomer: {}, crowded })) {
    for (const address of ["/", "/series/plum-blossom-blade", "/warnings", "/shelf"]) {
      await open(tab, reader, address);
      await tab.run(clickAll, "summary");
      await look(`${address} (${who})`, "main");
    }
  }
  await tab.run(clickAll, "article:first-of-type [aria-label^=Remove]");
  await look("Undo", ".toast button", ".toast");

  await open(tab, {}, "/shelf");
  await tab.run(clickAll, ".empty button");
  await look("the samples' question", "dialog[open]", "dialog[open]");

  await open(tab, crowded, "/series/midnight-pojangmacha");
  await tab.run(type, "#friend-episode", "8");
  await look("a friend's lines", "#friend li");

  await open(tab, atTwenty, "/series/royal-taster");
  await tab.run(proposeLeap);
  await look("a leap's question", "dialog[open]", "dialog[open]");

  await open(tab, crowded, "/warnings");
  await tab.run(clickAll, "#warn");
  await look("the themes offered", "[role=option]", ":has(> [role=listbox])");

  await open(tab, {}, "/nowhere");
  await look("/nowhere", "main");

  await tab.resize(390, 8000); // The tree draws only the rows that fit.
  await open(tab, crowded, "/");
  await tab.run(clickAll, ".unfold");
  do await tab.run(waitFor, "[role=treeitem]");
  while (await tab.run(clickAll, "[role=treeitem][aria-expanded=false]"));
  await look("the tree of themes", "[data-theme=addiction]", "aside");
  await tab.resize(390, 800);
  return faults;
}

const site = await serve(process.env.SITE);
await withTab(async (tab) => {
  await tab.addTouchScreen();
  await tab.resize(390, 800);
  for (const size of [16, 20, 24, 28, 32]) {
    await tab.setFontSize(size);
    const faults = await tour(tab);
    assert(faults.length === 0, `At ${size}px:\n${faults.join("\n")}`);
    await checkShelf(tab, size);
  }
});
