#!/usr/bin/env node
// Puts every icon in the tray, and has Chromium paint both the tray and the downloaded files. Each
// exported icon has to match the one in the same place in the tray, pixel by pixel. The labels are
// as long as they may be and full of markup, and the files have to be well formed all the same.
import assert from "node:assert/strict";
import { download, withTab } from "./support/chromium.mjs";

// A share of an icon's ink. Chromium rounds a path's place as it smooths the edges, so even two
// paintings of one path differ by up to 1.4%. Sharp corners in place of round ones give 8.7%.
const tolerance = 0.04;

await withTab(async (tab) => {
  await tab.resize(1400, 4800);
  await tab.load();
  await tab.waitFor(".tile");
  const names = await tab.run(pickEverything);
  assert(names.length >= 300);
  await tab.waitFor(`.on-dark .glyph:nth-child(${names.length})`);

  const files = {};
  await tab.click("Export SVG");
  await tab.waitFor("dialog");
  for (const format of ["Strip", "Sprite"]) {
    await tab.click(format);
    files[format] = await tab.run(download);
    const ids = names.map((_, place) => `icon-q-a-b-${place}`);
    assert.deepEqual(await tab.run(readIds, files[format]), ids, format);
  }

  await tab.run(() => document.querySelector("dialog [aria-label=Close]").click());
  await tab.waitFor("main:not(:has(dialog))");

  // On the dark bar, ink that ignores the text's color would show, as would a cut painted white.
  for (const size of [12, 24]) {
    await tab.click(`${size} px`);
    const screen = await tab.screenshot();
    for (const bar of [".on-light", ".on-dark"]) {
      for (const [format, file] of Object.entries(files)) {
        const shares = await tab.run(compare, screen, bar, format, file, size);
        const what = `${format}, ${size} px, ${bar}`;
        console.log(`${what}: the worst icon is ${(100 * Math.max(...shares)).toFixed(1)}% off`);
        assert.equal(shares.length, names.length, what);
        const wrong = names.filter((_, place) => shares[place] > tolerance);
        assert(wrong.length === 0, `${what}: these differ from the tray: ${wrong.join(" ")}`);
      }
    }
  }
});

// The functions below run in the page.

// Saves the tray as another tab would, in the opposite of the gallery's order.
function pickEverything() {
  const names = [...document.querySelectorAll(".tile .name")].map((it) => it.textContent).reverse();
  const details = names.map((token, place) => ({
    token,
    label: `Q&A <b>"${place}"`.padEnd(40, "<"),
  }));
  const newValue = JSON.stringify({ names, details });
  localStorage.setItem("tray", newValue);
  dispatchEvent(new StorageEvent("storage", { key: "tray", newValue, storageArea: localStorage }));
  return names;
}

function readIds(file) {
  const svg = new DOMParser().parseFromString(file, "image/svg+xml");
  if (svg.querySelector("parsererror")) throw new Error("the export isn't well formed");
  return [...svg.documentElement.children].map(({ id }) => id);
}

// For each icon, adds up how far the export's pixels are from the tray's, as a share of its ink.
async function compare(screen, bar, format, file, size) {
  const glyphs = [...document.querySelectorAll(`${bar} .glyph`)];
  const { color, backgroundColor } = getComputedStyle(document.querySelector(bar));
  const margin = size / 6;
  const cell = size + 2 * margin;
  const width = cell * glyphs.length;

  const parse = (text) => new DOMParser().parseFromString(text, "image/svg+xml").documentElement;
  let svg = parse(file);
  if (format === "Sprite") {
    const uses = [...svg.querySelectorAll("symbol")].map(
      ({ id }, place) =>
        `<svg x="${place * cell + margin}" y="${margin}" width="${size}" height="${size}">` +
        `<use href="#${id}"/></svg>`,
    );
    const sheet = `xmlns="${svg.namespaceURI}" width="${width}" height="${cell}"`;
    svg = parse(`<svg ${sheet}>${file}${uses.join("")}</svg>`);
  }

  async function picture(src) {
    const image = Object.assign(new Image(), { src });
    await image.decode();
    return image;
  }

  svg.setAttribute("color", color);
  const source = encodeURIComponent(new XMLSerializer().serializeToString(svg));
  const row = await picture(`data:image/svg+xml,${source}`);
  const canvas = new OffscreenCanvas(innerWidth, innerHeight);
  const pen = canvas.getContext("2d", { willReadFrequently: true });
  pen.drawImage(await picture(screen), 0, 0);
  pen.fillStyle = backgroundColor;
  return glyphs.map((glyph, place) => {
    const box = glyph.getBoundingClientRect();
    const square = [Math.round(box.x - margin), Math.round(box.y - margin), cell, cell];
    const shown = pen.getImageData(...square).data;

    // An edge's smoothing depends on its coordinates, so the export is painted at the same ones.
    pen.fillRect(...square);
    pen.drawImage(row, place * row.height, 0, row.height, row.height, ...square);
    const exported = pen.getImageData(...square).data;
    const ink = shown.reduce((sum, value, at) => sum + Math.abs(value - shown[at % 4]), 0);
    const wrong = shown.reduce((sum, value, at) => sum + Math.abs(value - exported[at]), 0);
    if (ink === 0) throw new Error(`the tray's icon ${place} is blank`);
    return wrong / ink;
  });
}
