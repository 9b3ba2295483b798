#!/usr/bin/env node
// What was typed has to outlast a browser that's killed, as by a flat battery. A page test can't
// kill its browser, so this starts Chromium itself.
import assert from "node:assert/strict";
import { setTimeout as sleep } from "node:timers/promises";
import { settle, with_site } from "./lib/chromium.mjs";

const price = `document.querySelector("[aria-label='Price of Stone']")`;

await with_site(async (visit) => {
  await visit(async (page) => {
    assert.equal(await settle(page, `${price}?.value`, "18.50"), "18.50");
    await sleep(1000);
    await page.run(`${price}.focus(); ${price}.select()`);
    await page.type("19.5");
    await page.run(`${price}.blur()`);
    const cost = `document.querySelector(".cost strong").textContent`;
    assert.equal(await settle(page, cost, "13.19"), "13.19");

    // Chromium waits at least five seconds before it writes localStorage to the disk.
    await sleep(3000);
  });

  const kept = await visit((page) => settle(page, `${price}?.value`, "19.50"));
  assert.equal(kept, "19.50", "the price that was typed before the kill was lost");
});
