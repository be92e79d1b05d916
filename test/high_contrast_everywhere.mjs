#!/usr/bin/env node
// Forced colors hide nothing. This finds every text, shape and on-or-off state on a few busy screens,
// so it covers any that are added to them. The pictures of the band keep their own colors.
import { withChromium } from "./support/chromium.mjs";
import { expect, plainShape, plainText, setTheme, shapes, states, texts } from "./support/sight.mjs";

// Each screen is reached from the one before.
const screens = {
  "the desk": ["Fuzz and hiss", "Power to Dev", "Follow Keys to Mara", "Voice cable"],
  "the debrief": ["Cancel", "Channel 2 48V", "Debrief"],
};

// A selector for each kind of element that has no text, and is only a fill or a line.
function kindsOfShape() {
  const isShape = it => it instanceof SVGGeometryElement
    ? !it.closest(".stage, .portrait, .knob, button")
    : it.innerHTML == "" && it.tagName != "INPUT"
      && getComputedStyle(it).background != getComputedStyle(document.head).background;
  const kinds = [...document.querySelectorAll(".app [class]")].filter(isShape);
  return [...new Set(kinds.map(it => `${it.tagName.toLowerCase()}.${it.classList[0]}`))];
}

async function look(page, kinds) {
  const seen = [];
  for (const { words, contrast } of await texts(page, ".app :not(:disabled, :disabled *, .stage svg *)")) {
    seen.push({ what: `the text "${words}"`, contrast, enough: plainText });
  }

  const note = (what, contrasts) => contrasts.forEach(contrast => {
    seen.push({ what, contrast, enough: plainShape });
  });
  for (const kind of kinds) note(kind, await shapes(page, kind));
  for (const state of ["aria-pressed", "aria-selected"]) {
    note(`something's ${state}`, await states(page, `[${state}=true]`, state, "false"));
  }
  return seen;
}

await withChromium(async open => {
  const page = await open(1366, 900);
  for (const [screen, buttons] of Object.entries(screens)) {
    for (const button of buttons) await page.click(button);
    await page.moveMouse({ x: 0, y: 0 });
    await setTheme(page, "usual");
    const kinds = await page.run(kindsOfShape);
    const usual = await look(page, kinds);
    expect(kinds.length > 5 && usual.length > 100, `${screen}: there's too little to look at`);

    for (const theme of ["light", "dark"]) {
      await setTheme(page, theme);
      const forced = await look(page, kinds);
      expect(forced.length == usual.length, `${screen}, ${theme}: it has other parts`);

      // What's faint in the usual look, such as a grid line, may stay about as faint.
      const lost = forced.filter((it, at) => {
        return it.contrast < Math.min(it.enough, 1 + (usual[at].contrast - 1) * 0.8);
      });
      const names = [...new Set(lost.map(it => it.what))];
      expect(lost.length == 0, `${screen}, ${theme}: can't see ${names.join(", ")}`);
    }
  }
});
