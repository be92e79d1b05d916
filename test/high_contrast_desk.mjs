#!/usr/bin/env node
// With forced colors, everything that's needed to work Fuzz and hiss is plain to see.
import { withChromium } from "./support/chromium.mjs";
import { expect, plainShape, plainText, setTheme, shapes, states, texts } from "./support/sight.mjs";

await withChromium(async open => {
  for (const theme of ["light", "dark"]) {
    const page = await open(1366, 900);
    await setTheme(page, theme);

    // This holds any fade at its start, since nothing should have to be waited for.
    await page.send("Animation.setPlaybackRate", { playbackRate: 0 });
    await page.click("Fuzz and hiss");

    function expectPlain(what, count, contrasts) {
      const plain = contrasts.filter(it => it >= plainShape).length;
      expect(plain == count, `${theme}: ${plain} ${what} can be seen, and not ${count}`);
    }

    async function expectRead(selector, wanted) {
      const read = (await texts(page, selector)).filter(it => it.contrast >= plainText);
      const words = read.map(it => it.words).join(" ");
      expect(words == wanted, `${theme}: "${words}" can be read, and not "${wanted}"`);
    }

    expectPlain("fader tracks", 9, await shapes(page, ".fader", { pseudo: "::before" }));
    expectPlain("meter bars", 8, await shapes(page, ".lights"));
    expectPlain("bars in the mixes", 14, await shapes(page, ".bar"));
    expectPlain("wanted ranges", 16, await shapes(page, ".range"));

    // A cap has to be more than its figure.
    const bare = "background: none !important; border-color: Canvas !important";
    expectPlain("fader caps", 9, await shapes(page, ".fader-cap", { hidden: bare }));

    const lamp = channel => `[aria-label^="Channel ${channel} meter"] .clip-lamp`;
    expectPlain("lit lamps for the keys", 1, await states(page, lamp(3), "class", "clip-lamp"));
    expectPlain("lit lamps for the voice", 0, await states(page, lamp(1), "class", "clip-lamp"));

    const main = channel => `[aria-label="Channel ${channel} to Main"]`;
    expectPlain("lit Main buttons on 4", 1, await states(page, main(4), "aria-pressed", "false"));
    expectPlain("lit Main buttons on 5", 0, await states(page, main(5), "aria-pressed", "false"));

    await expectRead(".part[aria-pressed=true]", "Voice −4");
    await expectRead(".top [aria-selected=true]", "Fuzz and hiss");
  }
});
