#!/usr/bin/env node
// Checks the layout with a larger default font, which a page test has no way to choose.
import { withTab } from "./support/chromium.mjs";

// These functions run in the page.

async function drawn() {
  do await new Promise(requestAnimationFrame); while (!document.querySelector("#level"));
}

async function click(label) {
  const buttons = [...document.querySelectorAll("button")];
  buttons.find((button) => (button.ariaLabel ?? button.textContent).startsWith(label)).click();
  await new Promise((done) => setTimeout(done));
}

function aim(direction, strength) {
  for (const [label, value] of [["Direction", direction], ["Strength", strength]]) {
    const slider = document.querySelector(`[aria-label=${label}]`);
    slider.value = value;
    slider.dispatchEvent(new Event("input", { bubbles: true }));
  }
}

function textOf(selector) {
  return document.querySelector(selector).textContent;
}

// What's wrong with a page that should fit its window.
function misfits() {
  const { clientWidth, clientHeight } = document.documentElement;
  const all = (selector, root = document) => [...root.querySelectorAll(selector)];
  const name = (part) => part.ariaLabel ?? (part.textContent || part.className);

  // Words can spill out of their element's box.
  const boxOf = (part) => {
    if (!part.matches("h1, p")) return part.getBoundingClientRect();
    const words = new Range();
    words.selectNodeContents(part);
    return words.getBoundingClientRect();
  };
  const overlap = (a, b) =>
    a.left < b.right && b.left < a.right && a.top < b.bottom && b.top < a.bottom;

  const faults = [];
  for (const control of all("button, input")) {
    const { left, top, right, bottom } = boxOf(control);
    if (left < 0 || top < 0 || right > clientWidth || bottom > clientHeight) {
      faults.push(`${name(control)} isn't wholly in view`);
    }
  }

  for (const title of all("hgroup > *")) {
    for (const part of all(".goals li, .tools button")) {
      if (overlap(boxOf(title), boxOf(part))) faults.push(`${name(title)} overlaps ${name(part)}`);
    }
  }

  return faults;
}

await withTab(process.env.SITE, async ({ send, run }) => {
  async function show(width, height, font) {
    const device = { width, height, deviceScaleFactor: 1, mobile: false };
    await send("Emulation.setDeviceMetricsOverride", device);
    await send("Page.setFontSizes", { fontSizes: { standard: font } });
  }

  function report(where, faults) {
    for (const fault of faults) console.error(`${where}: ${fault}`);
    if (faults.length > 0) process.exitCode = 1;
  }

  async function check(scene, selector, words) {
    const text = await run(textOf, selector);
    if (!text.includes(words)) report(scene, [`it says "${text}"`]);
    for (const font of [20, 24]) {
      await show(1280, 800, font);
      report(`${scene}, with a font of ${font}`, await run(misfits));
    }
  }

  async function lob(size, aims) {
    for (const [direction, strength] of aims) {
      await run(aim, direction, strength);
      for (const label of [size, "Lob", "Skip"]) await run(click, label);
    }
  }

  await run(drawn);
  await check("A fresh crossing", "#level", "The Shallows");
  await lob("Whopper", [[4, 48], [12, 31], [23, 12], [0, 59]]);
  await check("A win", ".report", "with a climb of 1!Next crossing");
});
