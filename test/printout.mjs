#!/usr/bin/env node
// A printout depends on the worksheet alone, and not on what was done last or how the page is
// scrolled. A page test has no sheets of paper, so this compares what's drawn in real PDFs.
import assert from "node:assert/strict";
import { inflateSync } from "node:zlib";
import { settle, with_site } from "./lib/chromium.mjs";

const cell = (name) => `[data-cell='${name}']`;
const price = "[aria-label='Price of Stone']";
const notice = ".figures + :not(:empty)";

async function click(page, selector) {
  const place = await page.run(`{
    const element = document.querySelector("${selector}");
    element.scrollIntoView({ block: "center", behavior: "instant" });
    const { x, y, width, height } = element.getBoundingClientRect();
    JSON.stringify({ x: x + width / 2, y: y + height / 2 });
  }`);
  const press = { ...JSON.parse(place), button: "left", clickCount: 1 };
  for (const type of ["mousePressed", "mouseReleased"]) {
    await page.send("Input.dispatchMouseEvent", { type, ...press });
  }
}

async function press(page, ...keys) {
  for (const key of keys) {
    const text = key === "Enter" ? "\r" : key.length === 1 ? key : undefined;
    await page.send("Input.dispatchKeyEvent", { type: "keyDown", key, text });
    await page.send("Input.dispatchKeyEvent", { type: "keyUp", key });
  }
}

function paste(page, text) {
  return page.run(`{
    const clipboardData = new DataTransfer();
    clipboardData.setData("text/plain", ${JSON.stringify(text)});
    const paste = new ClipboardEvent("paste", { clipboardData, bubbles: true });
    document.activeElement.dispatchEvent(paste);
  }`);
}

// Each has where to click, what to do then, and something that this leaves on the screen.
const last_steps = {
  "a paste in the limits": [cell("Least, 9.5 mm"), (page) => paste(page, "50\t65"), notice],
  "a paste in the weights": [cell("Stone, 25 mm"), (page) => paste(page, "1231"), notice],
  "a Delete": [cell("Most, 0.6 mm"), (page) => press(page, "Delete"), notice],
  "a refused paste": [cell("Stone, 19 mm"), (page) => paste(page, "1,245"), notice],
  "half an entry": [cell("Most, 25 mm"), (page) => press(page, ..."99"), "td input"],
  "a refused limit": [cell("Most, 4.75 mm"), (page) => press(page, ..."55.25", "Enter"), notice],
  "a refused price": [price, (page) => press(page, "x", "Enter"), ".toast"],
  "opening a menu": [".top-bar [aria-haspopup]", () => {}, "[role=menu]"],
  "opening the stack": ["#weights .tools button", () => {}, "dialog"],
};

// Each run of text on the paper, with its size and place. A font is named by its position in the
// file, which says nothing of the paper, so that's left out.
async function printed(page) {
  const { data } = await page.send("Page.printToPDF", { paperWidth: 8.27, paperHeight: 11.69 });
  const pdf = Buffer.from(data, "base64").toString("latin1");
  return [...pdf.matchAll(/FlateDecode[^]*?stream\n([^]*?)\nendstream/g)]
    .map(([, packed]) => inflateSync(Buffer.from(packed, "latin1")).toString("latin1"))
    .flatMap((drawing) => drawing.match(/^BT$[^]*?^ET$/gm) ?? [])
    .map((run) => run.replace(/^\/F\d+ /gm, ""));
}

async function reload(page) {
  await page.run(`window.is_old = true; scrollTo(0, 0); location.reload()`);
  assert(await settle(page, `!window.is_old && !!document.querySelector(".cost")`, true));
}

await with_site((visit) =>
  visit(async (page) => {
    const screen = { width: 1400, height: 900, deviceScaleFactor: 1, mobile: false };
    await page.send("Emulation.setDeviceMetricsOverride", screen);
    assert(await settle(page, `!!document.querySelector(".cost")`, true));

    const spoiled = [];
    for (const [name, [target, act, trace]] of Object.entries(last_steps)) {
      await click(page, target);
      await act(page);
      const is_done = await settle(page, `!!document.querySelector("${trace}")`, true);
      assert(is_done, `${name} didn't happen`);

      const printouts = [await printed(page)];
      for (const y of [0, 100_000]) {
        await page.run(`scrollTo({ top: ${y}, behavior: "instant" })`);
        printouts.push(await printed(page));
      }

      await reload(page);
      const clean = await printed(page);

      // The three tables have 17, 12 and 12 rows, and each has at least a label and two figures.
      assert(clean.length > 3 * 41, "the printout's text wasn't found");
      if (printouts.some((runs) => runs.join() !== clean.join())) spoiled.push(name);
    }

    assert.deepEqual(spoiled, [], "these changed the printout");
  }),
);
