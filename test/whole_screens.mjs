#!/usr/bin/env node
// Rules 1 and 7, for all that's drawn: rewrite the tags ahead of a reader, and no screen's HTML changes.
//
// The rewrite is made in a copy of catalog.stet, from which the page is built again. So it reaches
// a screen by any route that the real tags could, including one that the proofs don't cover.
import assert from "node:assert/strict";
import { execFileSync } from "node:child_process";
import fs from "node:fs";
import { openAs, scratchFolder, serve, withTab } from "./chromium.mjs";
import { clickAll, lastEpisode, nextFrame, proposeLeap, type, waitUntil } from "./in_page.mjs";

const openingEpisodes = 3;
const at = (episode, opinion = "liked") => ({ episode, opinion });
const newcomer = { shelf: {}, stances: [], warnings: [], min_free: 0 };

// Several bookmarks stop just short of a twist.
const readers = {
  newcomer,
  regular: {
    ...newcomer,
    shelf: {
      "royal-taster": at(28, "loved"),
      "ninth-tail": at(77),
      "midnight-pojangmacha": at(9),
      "shaman-intern": at(1),
      "encore": at(12, "dropped"),
      "dear-unit": at(42),
    },
    stances: [["food", "seek"], ["suspense", "seek"], ["betrayal", "avoid"], ["violence", "avoid"]],
  },
  wary: {
    shelf: { "last-train": at(21), "cat-landlord": at(40, "loved") },
    stances: [["deception", "avoid"], ["animal_death", "avoid"]],
    warnings: [["death", "flag"], ["abuse", "hide"], ["infidelity", "flag"]],
    min_free: 8,
  },
  watchful: {
    ...newcomer,
    shelf: { "royal-taster": at(20), "last-train": at(30), "apartment-404": at(10) },
    warnings: [["violence", "flag"], ["death", "flag"], ["abuse", "hide"], ["suicide", "flag"]],
    heads_ups: ["abuse", "death"],
    only_clear: true,
  },
};

// Each is Stet code for the themes that come next in a series, in place of all its later tags.
// Both leave the answers to her warnings as they were: `set_off` has those that the real tags set
// off. Each theme begins as soon as it can without changing either fact of a heads-up.
const rewrites = {
  emptied: "set_off",
  crowded: "Theme.all.filter(theme => warnings.all(it => set_off.has(it) or not theme.implies(it)))",
};

const catalog = fs.readFileSync("site/src/catalog.stet", "utf8");

function rewritten(reader, themesAhead) {
  const bookmarks = Object.entries(reader.shelf).map(([id, it]) => `("${id}", ${it.episode})`);
  const warnings = reader.warnings.map(([name]) => `:${name}`);
  const watched = (reader.heads_ups ?? []).map((name) => `:${name}`);
  assert(catalog.includes("fn tagged("), "catalog.stet no longer makes its series with `tagged`.");
  return `${catalog.replace("fn tagged(", "fn tagged_as_given(")}
fn tagged(take listing: Listing, tags: [(Theme, Episode)]) -> Series {
  bookmarks: List<(Text, Int)> = [${bookmarks.join(", ")}]
  warnings: List<Theme> = [${warnings.join(", ")}]
  watched: List<Theme> = [${watched.join(", ")}]
  bookmark = bookmarks.first_where(it => it.0 == listing.id)?.1 else 0
  last_known = max(${openingEpisodes}, bookmark)
  if last_known >= listing.episodes { return tagged_as_given(listing, tags) }

  set_off = warnings.filter(warning => tags.any(tag => tag.0.implies(warning)))
  stretch_end = bookmark / 10 * 10 + 10
  not_coming = watched.filter(warning => {
    not tags.any(tag => tag.0.implies(warning) and last_known < tag.1 <= stretch_end)
  })
  not_in_free = watched.filter(warning => {
    not tags.any(tag => tag.0.implies(warning) and tag.1 <= listing.free_episodes)
  })

  var kept = tags.filter(tag => tag.1 <= last_known)
  for next in ${themesAhead} {
    var after = last_known
    if not_coming.any(warning => next.implies(warning)) { after = stretch_end }
    if not_in_free.any(warning => next.implies(warning)) { after = max(after, listing.free_episodes) }
    if after < listing.episodes and not kept.any(tag => tag.0 == next) { kept.push((next, after + 1)) }
  }

  tagged_as_given(listing, kept)
}
`;
}

// Returns the address of a site that's built with this text as its catalog.stet.
function build(name, catalogText) {
  const [project, site] = [`${scratch}/project`, `${scratch}/${name}`];
  fs.writeFileSync(`${project}/site/src/catalog.stet`, catalogText);
  execFileSync("stet", ["build", "--dev", "-o", site], { cwd: project, stdio: "pipe" });
  return serve(site);
}

// Runs in the page. Waits until it has something that `selector` matches, and has stopped changing.
async function snapshot(selector) {
  // This leaves out the router's hidden note to screen readers, which comes and goes on a timer.
  const drawn = `head > :is(title, meta), body > :not([style*="clip-path: inset(50%)"])`;
  // And the note that Stet stores at a save, which holds the site's port and the time.
  const isOurs = ([key]) => !key.startsWith("stet:newest build ");
  const read = () =>
    [
      location.pathname + location.search + location.hash,
      JSON.stringify(Object.entries(localStorage).filter(isOurs).sort()),
      [...document.querySelectorAll("input, select")].map((field) => field.value),
      ...[...document.querySelectorAll(drawn)].map((element) => element.outerHTML),
    ].join("\n");

  let seen;
  let stillFrames = 0;
  const isSettled = () => {
    const now = read();
    stillFrames = now === seen && document.querySelector(selector) ? stillFrames + 1 : 0;
    seen = now;
    return stillFrames === 3;
  };
  await nextFrame();
  await waitUntil(isSettled, `a still screen with ${selector}`);

  // The router's note goes inside a dialog, if one opens within a moment of following a link.
  seen = seen.replace(/<div style="[^"]*clip-path: inset\(50%\);"><\/div>(?=<\/dialog>)/, "");

  // The widgets draw their ids at random.
  return seen.replaceAll(/[\da-f]{8}(-[\da-f]{4}){3}-[\da-f]{12}/g, "…");
}

// Runs in the page. Nobody looks at the pixels, and painting them would take most of the time.
function stopPainting() {
  const sheet = new CSSStyleSheet();
  sheet.replaceSync("html { opacity: 0 } svg, article, .cards { display: none !important }");
  document.adoptedStyleSheets.push(sheet);
}

// Runs in the page. Following a link is far quicker than loading the page again.
async function followLink(href) {
  const link = document.querySelector("main").appendChild(document.createElement("a"));
  link.href = href;
  link.click();
  link.remove();

  // After many links in a row, the router takes a moment to change the address.
  await waitUntil(() => location.href === link.href, `the address ${href}`);
}

// Runs in the page. Returns the friend's panel as it's drawn for each episode that they could be at.
async function askAboutFriends() {
  const panels = [];
  for (let episode = 0; episode <= lastEpisode(); episode += 1) {
    type("#friend-episode", episode);
    await scheduler.yield(); // Waiting for a whole frame each time would take too long.
    panels.push(document.querySelector("#friend").outerHTML);
  }
  return panels;
}

// Loads the page afresh as this reader, and returns her shelf.
async function openShelf(tab, site, reader) {
  await openAs(tab, reader, site, "/shelf");
  await tab.run(stopPainting);
  return tab.run(snapshot, "main h1");
}

// One reader's way through one site, with the HTML of each screen that she has seen, by name.
class Tour {
  screens = new Map();

  constructor(tab, site, reader) {
    Object.assign(this, { tab, site, reader });
  }

  async look(name, selector) {
    this.screens.set(name, await this.tab.run(snapshot, selector));
  }

  async visit(address) {
    await this.tab.run(followLink, address);
    await this.look(address, "main :is(h1, h2)");
  }

  click(selector) {
    return this.tab.run(clickAll, selector);
  }
}

async function findWithTreeOpen(tour) {
  await tour.tab.resize(1280, 4000); // The tree draws only the rows that fit.
  await tour.visit("/");
  assert(!tour.screens.get("/").includes("couldn't be read"), "The page couldn't read this reader.");
  while (await tour.click("[role=treeitem][aria-expanded=false]")) {
    await tour.look("/ with the tree open", "[role=treeitem][aria-expanded=true]");
  }
  await tour.look("/ with the tree open", "[data-theme=addiction]");
  await tour.tab.resize(1280, 800);
}

async function warningsWithThemesOffered(tour) {
  await tour.visit("/warnings");
  await tour.click("#warn");
  await tour.look("/warnings with the themes offered", "[role=option]");
}

// A newcomer opens every series on Find. The others open their own, and one that they haven't begun.
async function seriesPages(tour) {
  const everyPage = new Set(tour.screens.get("/").match(/\/series\/[\w-]+/g));
  assert.equal(everyPage.size, 24);
  const ownPages = [...Object.keys(tour.reader.shelf), "glass-heiress"].map((id) => `/series/${id}`);
  for (const address of tour.reader === newcomer ? everyPage : ownPages) {
    await tour.visit(address);
    if (!tour.reader.shelf[address.replace("/series/", "")]) continue;
    const panels = await tour.tab.run(askAboutFriends);
    const isKeptUp = panels[0].includes("They know") && panels.at(-1).includes("No surprises");
    assert(isKeptUp, "The friend's panel was read before it was drawn.");
    tour.screens.set(`${address} with each friend`, panels.join("\n"));
  }
}

async function leapDeclined(tour) {
  await tour.visit("/series/glass-heiress");
  await tour.tab.run(proposeLeap);
  await tour.look("the question about a leap", "dialog[open]");
  await tour.click("dialog [autofocus]");
  await tour.look("the leap declined", "body:not(:has(dialog[open]))");
}

async function ordersAndSearches(tour) {
  for (const order of ["most_free", "shortest", "title"]) await tour.visit(`/?order=${order}`);
  for (const words of ["betrayal", "death", "romance", "ghosts, mystery"]) {
    await tour.visit(`/?${new URLSearchParams({ search: words })}`);
  }
}

async function missingSeries(tour) {
  await tour.visit("/series/nothing");
}

async function shelfOffers(tour) {
  await tour.visit("/shelf");
  if (tour.reader === newcomer) {
    await tour.click(".empty button");
    await tour.look("/shelf with the samples offered", "dialog[open]");
  } else {
    await tour.click("article:first-of-type [aria-label^=Remove]");
    await tour.look("/shelf with Undo offered", "[data-kind] button");
  }
}

async function damagedSave({ tab, site, reader, screens }) {
  const damaged = { ...reader, warnings: [["werewolves", "flag"], ...reader.warnings] };
  const shelf = await openShelf(tab, site, damaged);
  assert(shelf.includes("Part of what"), "She wasn't told.");
  screens.set("/shelf from a damaged save", shelf);
}

// A new screen needs a stop here. The last two change her save, so they have to stay last.
const stops = [
  findWithTreeOpen, warningsWithThemesOffered, seriesPages, leapDeclined, ordersAndSearches,
  missingSeries, shelfOffers, damagedSave,
];

// Returns each screen that she can see without reading on or changing a warning, by name.
async function screensFor(tab, site, reader) {
  const tour = new Tour(tab, site, reader);
  tour.screens.set("/shelf", await openShelf(tab, site, reader));
  for (const stop of stops) await stop(tour);
  return tour.screens;
}

function expectSame(real, other, where) {
  if (real === other) return;
  let first = 0;
  while (real[first] === other[first]) first += 1;
  const near = (html) => html.slice(Math.max(0, first - 120), first + 120);
  assert.fail(`A later tag shows ${where}.\n     real: ${near(real)}\nrewritten: ${near(other)}`);
}

async function check(tab, name, reader) {
  const real = await screensFor(tab, realSite, reader);
  const readingOn = { ...reader, shelf: { "royal-taster": at(94) } };
  const realEnding = await openShelf(tab, realSite, readingOn);
  for (const [rewrite, themesAhead] of Object.entries(rewrites)) {
    const site = await build(`${name}-${rewrite}`, rewritten(reader, themesAhead));
    for (const [screen, html] of await screensFor(tab, site, reader)) {
      expectSame(real.get(screen), html, `at ${screen} (reader: ${name}, rewrite: ${rewrite})`);
    }

    // Otherwise a rewrite that never reached the page would pass.
    assert((await openShelf(tab, site, readingOn)) !== realEnding, `No story was ${rewrite}.`);
  }
  console.log(`${name}: ${real.size} screens are the same after each rewrite.`);
}

const scratch = scratchFolder();
for (const part of ["package.stet", "saved", "site"]) {
  const isSource = (file) => !/^site\/(tmp|dist|node_modules)/.test(file);
  fs.cpSync(part, `${scratch}/project/${part}`, { recursive: true, filter: isSource });
}

const realSite = await build("real", catalog);
await withTab(async (tab) => {
  for (const [name, reader] of Object.entries(readers)) await check(tab, name, reader);
});
