#!/usr/bin/env node
// Checks the layout with a larger default font, which a page test has no way to choose.
import { withTab } from "./support/chromium.mjs";

// These functions run in the page.

async function drawn() {
  do await new Promise(requestAnimationFrame); while (!document.querySelector("#level"));
}

async function click(label) {
  const buttons = [...document.querySelectorAll("button")];
  buttons.find((button) => (button.ariaLabel ?? button.textContent).startsWith(label)).click();
  await new Promise((done) => setTimeout(done));
}

function aim(direction, strength) {
  for (const [label, value] of [["Direction", direction], ["Strength", strength]]) {
    const slider = document.querySelector(`[aria-label=${label}]`);
    slider.value = value;
    slider.dispatchEvent(new Event("input", { bubbles: true }));
  }
}

function textOf(selector) {
  return document.querySelector(selector).textContent;
}

function fontSizes() {
  const parts = document.querySelectorAll("h1, p, .goals li, button, .caption");
  return [...parts].map((part) => parseFloat(getComputedStyle(part).fontSize));
}

// What's wrong with the layout. A dialog that's open has the only controls that count.
function misfits(mayScroll) {
  const { clientWidth, clientHeight, scrollWidth, scrollHeight } = document.documentElement;
  const all = (selector, root = document) => [...root.querySelectorAll(selector)];
  const name = (part) => part.ariaLabel ?? (part.textContent || part.className);

  // Words can spill out of their element's box.
  const boxOf = (part) => {
    if (!part.matches("h1, p")) return part.getBoundingClientRect();
    const words = new Range();
    words.selectNodeContents(part);
    return words.getBoundingClientRect();
  };
  const overlap = (a, b) =>
    a.left < b.right && b.left < a.right && a.top < b.bottom && b.top < a.bottom;

  const faults = [];
  const dialog = document.querySelector("dialog");
  for (const control of all("button, input, canvas", dialog ?? document)) {
    // A low window has no sliders, in any font.
    if (control.matches("input") && innerHeight <= 500) continue;
    if (mayScroll) control.scrollIntoView({ block: "center", inline: "center" });
    const { left, top, right, bottom, width, height } = boxOf(control);

    // The sea is tried at its bottom, since the heading's tools lie on its top.
    const y = control.matches("canvas") ? bottom - 2 : top + height / 2;
    if (left < 0 || top < 0 || right > clientWidth + 0.5 || bottom > clientHeight + 0.5) {
      faults.push(`${name(control)} isn't wholly in view`);
    } else if (!control.contains(document.elementFromPoint(left + width / 2, y))) {
      faults.push(`${name(control)} can't be clicked`);
    }
  }

  if (mayScroll) return faults;
  if (scrollWidth > clientWidth || scrollHeight > clientHeight) faults.push("the page scrolls");
  const parts = all("hgroup > *, .goals li, #report, #forecast, .caption, :is(header, .dock) button");
  for (const [at, part] of parts.entries()) {
    for (const other of parts.slice(0, at)) {
      if (overlap(boxOf(part), boxOf(other))) faults.push(`${name(part)} overlaps ${name(other)}`);
    }
  }

  return faults;
}

await withTab(process.env.SITE, async ({ send, run }) => {
  async function show(width, height, font) {
    const device = { width, height, deviceScaleFactor: 1, mobile: false };
    await send("Emulation.setDeviceMetricsOverride", device);
    await send("Page.setFontSizes", { fontSizes: { standard: font } });
  }

  function report(where, faults) {
    for (const fault of faults) console.error(`${where}: ${fault}`);
    if (faults.length > 0) process.exitCode = 1;
  }

  async function check(scene, selector, words) {
    const text = await run(textOf, selector);
    if (!text.includes(words)) report(scene, [`it says "${text}"`]);
    let smaller = [];
    for (let font = 16; font <= 24; font++) {
      await show(1280, 800, font);
      const where = `${scene}, with a font of ${font}`, sizes = await run(fontSizes);
      report(where, await run(misfits, false));
      if (smaller.some((size, at) => sizes[at] <= size)) report(where, ["some text didn't grow"]);
      smaller = sizes;
    }

    for (const [width, height] of [[390, 800], [375, 553], [640, 360], [900, 600]]) {
      for (const font of [20, 24]) {
        await show(width, height, font);
        report(`${scene}, at ${width} by ${height} with a font of ${font}`, await run(misfits, true));
      }
    }
  }

  async function clickEach(...labels) {
    for (const label of labels) await run(click, label);
  }

  async function lob(size, aims) {
    for (const [direction, strength] of aims) {
      await run(aim, direction, strength);
      await clickEach(size, "Lob", "Skip");
    }
  }

  await run(drawn);
  await check("A fresh crossing", "#level", "The Shallows");
  await lob("Whopper", [[4, 48], [12, 31], [23, 12], [0, 59]]);
  await check("A win", ".report", "with a climb of 1!Next crossing");
  await clickEach("How to play");
  await check("The help", "dialog", "A small volcano wants a road");
  await clickEach("Back to the sea", "Crossings");
  await check("The list of crossings", "dialog", "Choose a crossing");

  // This crossing has the widest heading, and these are the longest forecast and reports.
  await clickEach("Drowned Crater");
  await lob("Whopper", [[30, 16], [-20, 100]]);
  await lob("Spit", Array(11).fill([-20, 100]));
  await clickEach("Whopper", "Send the goat", "Skip");
  await check("The last lava", ".lines", "Lob more lava to mend the road.Last lava!");
  await clickEach("Lob", "Skip");
  await check("A loss", ".report", "The lava has run out.Try again");
});
