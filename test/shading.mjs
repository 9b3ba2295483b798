#!/usr/bin/env node
// Shading has to stop at a table's sides, on screen and on paper. A page test can't see what's
// painted, so this compares pictures.
import assert from "node:assert/strict";
import { settle, with_site } from "./lib/chromium.mjs";

const sums = `[...document.querySelectorAll("tr:has(.sum)")]`;

// Where each table's sides are, and its section's edge. One that's too wide for its section is
// scrolled to its end, so that its columns pass behind the first.
const sides = `JSON.stringify([...document.querySelectorAll(".figures")].map((scroller) => {
  scroller.scrollLeft = scroller.scrollWidth;
  const { left } = scroller.querySelector("th").getBoundingClientRect();
  const { right, top, height } = scroller.querySelector("table").getBoundingClientRect();
  const section = scroller.closest("section");
  const card = section.getBoundingClientRect().left;
  return { id: section.id, card, left, right, y: top, height: Math.round(height) };
}))`;

const sum_places = `JSON.stringify(${sums}.map((row) => row.cells[0].getBoundingClientRect()))`;

async function picture(page, x, y, height) {
  const clip = { x: Math.round(x), y: Math.round(y), width: 2, height, scale: 1 };
  return (await page.send("Page.captureScreenshot", { clip })).data;
}

async function check(page, width, scheme, media = "screen") {
  const screen = { width, height: 4000, deviceScaleFactor: 1, mobile: false };
  await page.send("Emulation.setDeviceMetricsOverride", screen);
  const features = [{ name: "prefers-color-scheme", value: scheme }];
  await page.send("Emulation.setEmulatedMedia", { media, features });
  assert.equal(await settle(page, `innerWidth == ${width} && ${sums}.length`, 3), 3);

  const tables = JSON.parse(await page.run(sides));
  assert.equal(tables.length, 3);
  for (const { id, card, left, right, y, height } of tables) {
    const plain = await picture(page, card + 1, y, height);
    for (const x of [left - 4, right + 2]) {
      const is_plain = (await picture(page, x, y, height)) === plain;
      assert(is_plain, `something is painted beside #${id} (${media}, ${width} pixels, ${scheme})`);
    }
  }

  for (const { x, y } of JSON.parse(await page.run(sum_places))) {
    const inside = await picture(page, x + 2, y + 8, 2);
    assert(inside !== (await picture(page, x - 4, y + 8, 2)), "a sum's row isn't shaded");
  }
}

await with_site((visit) =>
  visit(async (page) => {
    await check(page, 1280, "light");
    await check(page, 360, "dark");
    await check(page, 718, "light", "print");

    // That leaves the tables narrower than their sections.
    for (const name of ["Sharp sand", "Pit run"]) {
      await page.run(`document.querySelector("[aria-label='Remove ${name}']").click()`);
    }

    await check(page, 980, "light");
    await check(page, 980, "light", "print");
  }),
);
