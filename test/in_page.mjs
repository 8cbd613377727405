// Steps that run in the page. `tab.run` sends them along with each function, so that it can call them.

export function nextFrame() {
  return new Promise(requestAnimationFrame);
}

// Asks once a frame, and gives up after a minute.
export async function waitUntil(isDone, awaited) {
  const deadline = Date.now() + 60_000;
  while (!isDone()) {
    if (Date.now() > deadline) throw new Error(`${location.pathname} waited in vain for ${awaited}`);
    await nextFrame();
  }
}

// Returns whether there was anything to click. It goes from the bottom up, so that opening one row
// doesn't move the next.
export function clickAll(selector) {
  const targets = [...document.querySelectorAll(selector)].reverse();
  for (const target of targets) target.click();
  return targets.length > 0;
}

export function type(selector, text) {
  const field = document.querySelector(selector);
  field.value = text;
  field.dispatchEvent(new Event("input", { bubbles: true }));
}

// On a series' page.
export function lastEpisode() {
  return Number(document.querySelector("[type=range]").max);
}

// On a series' page, asks to move the bookmark to the last episode.
export async function proposeLeap() {
  type("#episode", lastEpisode());
  await waitUntil(() => document.querySelector("form button:enabled"), "Save to be offered");
  clickAll("form button");
}
