#!/usr/bin/env node
// Does what the Sprite's advice says, at each of the tray's sizes: pastes the sprite and the
// example as they stand into a page of their own. The icon has to come out as large as it is in the
// tray, and the sprite mustn't take any room.
import assert from "node:assert/strict";
import { download, withTab } from "./support/chromium.mjs";

await withTab(async (tab) => {
  await tab.resize(1280, 800);
  await tab.load();
  await tab.waitFor(".tile");
  await tab.click("All solid");
  const sizes = await tab.run(() =>
    [...document.querySelectorAll(".segmented button")].map((it) => parseInt(it.textContent)),
  );
  assert.deepEqual(sizes, [12, 16, 20, 24]);

  for (const size of sizes) {
    await tab.click(`${size} px`);
    await tab.click("Export SVG");
    await tab.waitFor("dialog");
    await tab.click("Sprite");
    const advice = await tab.run(() => document.querySelector(".advice").textContent);
    const [example] = advice.match(/<svg.*<\/svg>/);
    const pasted = await tab.run(paste, await tab.run(download), example);
    assert.deepEqual(pasted, { left: 0, top: 0, width: size, height: size, isDrawn: true });
    await tab.run(() => document.querySelector("dialog [aria-label=Close]").click());
    await tab.waitFor("main:not(:has(dialog))");
  }
});

// This runs in the page. Anything that took room would push the example away from the corner.
async function paste(sprite, example) {
  const frame = document.createElement("iframe");
  frame.srcdoc = `<!doctype html><body style="margin:0">${sprite}<div id="bar"
    style="display:flex">${example}</div>`;
  await new Promise((loaded) => document.body.append(Object.assign(frame, { onload: loaded })));
  const icon = frame.contentDocument.querySelector("#bar svg");
  const { left, top, width, height } = icon.getBoundingClientRect();
  const ink = icon.getBBox();
  frame.remove();
  return { left, top, width, height, isDrawn: height / 2 < ink.height && ink.height <= height };
}
