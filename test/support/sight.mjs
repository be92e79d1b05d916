// Measures what can be seen on a page, from the pixels of its screenshots. Each measure is a
// contrast as WCAG defines it, from 1 for none to 21 for black on white.
import { inflateSync } from "node:zlib";

export const plainShape = 3;
export const plainText = 4.5;

// The meters are held still, so that two pictures can be compared.
export async function setTheme(page, theme) {
  const features = {
    "forced-colors": theme == "usual" ? "none" : "active",
    "prefers-color-scheme": theme == "light" ? "light" : "dark",
    "prefers-reduced-motion": "reduce",
  };
  await page.send("Emulation.setEmulatedMedia", {
    features: Object.entries(features).map(([name, value]) => ({ name, value })),
  });
  await page.run(() => {});
  await page.run(() => document.getAnimations().forEach(it => it.finish()));
}

const linear = Array.from({ length: 256 }, (_, byte) => {
  return byte <= 10 ? byte / 255 / 12.92 : ((byte / 255 + 0.055) / 1.055) ** 2.4;
});

const contrast = (a, b) => (Math.max(a, b) + 0.05) / (Math.min(a, b) + 0.05);

// What a PNG's row filter predicts for a byte, from its neighbors.
function predicted(filter, left, above, corner) {
  if (filter == 0) return 0;
  if (filter == 1) return left;
  if (filter == 2) return above;
  if (filter == 3) return (left + above) >> 1;
  const miss = byte => Math.abs(left + above - corner - byte);
  return [above, corner].reduce((best, byte) => (miss(byte) < miss(best) ? byte : best), left);
}

// Gives a function from a box in the window to the luminance of each of its pixels.
async function picture(page) {
  const { data } = await page.send("Page.captureScreenshot", { optimizeForSpeed: true });
  const png = Buffer.from(data, "base64"), parts = [];
  for (let at = 8; at < png.length; at += png.readUInt32BE(at) + 12) {
    const isPixels = png.toString("ascii", at + 4, at + 8) == "IDAT";
    if (isPixels) parts.push(png.subarray(at + 8, at + 8 + png.readUInt32BE(at)));
  }

  const bytes = inflateSync(Buffer.concat(parts));
  const [columns, rows] = [png.readUInt32BE(16), png.readUInt32BE(20)];
  const step = png[25] == 6 ? 4 : 3, row = columns * step + 1;
  for (let start = 0; start < bytes.length; start += row) {
    for (let at = start + 1; at < start + row; at++) {
      const hasLeft = at - step > start, hasAbove = start > 0;
      const left = hasLeft ? bytes[at - step] : 0, above = hasAbove ? bytes[at - row] : 0;
      const corner = hasLeft && hasAbove ? bytes[at - row - step] : 0;
      bytes[at] += predicted(bytes[start], left, above, corner);
    }
  }

  return ({ left, top, right, bottom }) => {
    const pixels = [];
    for (let y = Math.max(0, Math.floor(top)); y < Math.min(rows, bottom); y++) {
      for (let x = Math.max(0, Math.floor(left)); x < Math.min(columns, right); x++) {
        const at = y * row + 1 + x * step;
        const red = linear[bytes[at]], green = linear[bytes[at + 1]], blue = linear[bytes[at + 2]];
        pixels.push(0.2126 * red + 0.7152 * green + 0.0722 * blue);
      }
    }
    return pixels;
  };
}

// For each match, the contrast between its pixels before and after `change`. It's the contrast that
// at least `count` of them reach, so that a stray edge doesn't pass for a shape.
async function difference(page, selector, count, change) {
  const boxes = await page.run(selector => {
    return [...document.querySelectorAll(selector)].map(it => it.getBoundingClientRect().toJSON());
  }, selector);
  const before = await picture(page);
  await change();
  const after = await picture(page);

  // A flat line's box has no height, and an outline is outside its box.
  return boxes.map(({ left, top, right, bottom }) => {
    const box = { left: left - 1, top: top - 1, right: right + 1, bottom: bottom + 1 };
    const was = before(box);
    return after(box).map((now, at) => contrast(now, was[at])).sort((a, b) => b - a)[count - 1] ?? 1;
  });
}

// How well each match stands out, which is how much changes when it's hidden.
export async function shapes(page, selector, { pseudo = "", hidden = "visibility: hidden" } = {}) {
  const setStyle = css => page.run(css => {
    document.adoptedStyleSheets = [new CSSStyleSheet()];
    document.adoptedStyleSheets[0].replaceSync(css);
  }, css);
  const hide = () => setStyle(`:is(${selector})${pseudo} { ${hidden} }`);
  const found = await difference(page, selector, 8, hide);
  await setStyle("");
  return found;
}

// How much each match changes when this attribute is set to `value`.
export async function states(page, selector, attribute, value) {
  const found = await difference(page, selector, 40, () => page.run((selector, attribute, value) => {
    window.putBack = [...document.querySelectorAll(selector)].map(it => {
      const was = it.getAttribute(attribute);
      it.setAttribute(attribute, value);
      return () => it.setAttribute(attribute, was);
    });
  }, selector, attribute, value));
  await page.run(() => window.putBack.forEach(it => it()));
  return found;
}

// Each piece of text inside a match, with the contrast between its lightest and darkest pixels.
export async function texts(page, selector) {
  const pieces = await page.run(selector => {
    const found = [], walker = document.createTreeWalker(document.body, NodeFilter.SHOW_TEXT);
    for (let node; (node = walker.nextNode());) {
      const range = new Range();
      range.selectNode(node);
      const box = range.getBoundingClientRect().toJSON();
      const shows = node.data.trim() && box.width > 0 && box.bottom < innerHeight;
      if (shows && node.parentElement.closest(selector)) found.push({ words: node.data.trim(), box });
    }
    return found;
  }, selector);
  const pixelsIn = await picture(page);
  return pieces.map(({ words, box }) => {
    const pixels = pixelsIn(box).sort((a, b) => a - b);
    return { words, contrast: contrast(pixels[0], pixels.at(-1)) };
  });
}

export function expect(holds, complaint) {
  if (holds) return;
  console.error(complaint);
  process.exitCode = 1;
}
