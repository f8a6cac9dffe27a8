#!/usr/bin/env node
// Turns on Squint, and asks Chromium how it paints the preview's icons. A page test can't see that.
import assert from "node:assert/strict";
import { withTab } from "./support/chromium.mjs";

await withTab(async (tab) => {
  await tab.load();
  await tab.waitFor(".bar .glyph");
  assert.deepEqual(await tab.run(filters), Array(16).fill("none"));
  await tab.run(() => document.querySelector("[role=switch]").click());
  await tab.waitFor(".squinting");
  assert.deepEqual(await tab.run(filters), Array(16).fill("blur(1px)"));
});

// This runs in the page. The blur fades in, so it first skips to the end of that.
function filters() {
  return [...document.querySelectorAll(".bar .glyph")].map((glyph) => {
    for (const fade of glyph.getAnimations()) fade.finish();
    return getComputedStyle(glyph).filter;
  });
}
