#!/usr/bin/env node
// Shading has to stop at a table's sides. A page test can't see what's painted, so this compares
// pictures.
import assert from "node:assert/strict";
import { settle, with_site } from "./lib/chromium.mjs";

const rows = `[...document.querySelectorAll("#weights tbody tr:has([data-cell])")]`;

// Where each row's ends are, on the page.
const places = `JSON.stringify(${rows}.map((row) => {
  const { left, right, top, height } = row.getBoundingClientRect();
  return { label: row.cells[0].textContent, left, right, y: scrollY + top + height / 2 };
}))`;

async function picture(page, x, y) {
  const clip = { x: Math.round(x), y: Math.round(y), width: 4, height: 4, scale: 1 };
  return (await page.send("Page.captureScreenshot", { clip })).data;
}

await with_site((visit) =>
  visit(async (page) => {
    const screen = { width: 1280, height: 1400, deviceScaleFactor: 1, mobile: false };
    await page.send("Emulation.setDeviceMetricsOverride", screen);
    assert.equal(await settle(page, `${rows}.length`, 17), 17);

    const [plain, ...others] = JSON.parse(await page.run(places));
    const card = await picture(page, plain.left - 6, plain.y);
    for (const { label, left, right, y } of others.slice(-3)) {
      assert((await picture(page, left + 2, y)) !== card, `${label} isn't shaded`);
      assert((await picture(page, left - 6, y)) === card, `${label} sticks out on the left`);
      assert((await picture(page, right + 2, y)) === card, `${label} sticks out on the right`);
    }
  }),
);
