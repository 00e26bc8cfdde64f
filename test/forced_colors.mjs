#!/usr/bin/env node
// With forced colors, as in Windows' contrast themes, the page can be read in light and in dark.
// Colors are measured in a picture, since the browser draws some that no style gives.
import { withTab } from "./support/chromium.mjs";

const leastContrast = 4.5;

const canh = `Đổ nước vào nồi rồi đun tới khi sôi
Thả thịt bò vào nồi, nhớ vớt bọt cho kỹ
Nêm muối và đường cho vừa ăn nhé`;

const addresses =
  ["/", "/recipes/pho-bo", "/new", "/review", "/lookalikes", "/lookalikes/dua", "/progress"];

// This runs in the page. It gives each piece of text in `selector`, with the commonest color in its
// box as its `ground`, and the `contrast` that the next commonest has with that.
async function measureIn(picture, selector) {
  const image = new Image();
  image.src = `data:image/png;base64,${picture}`;
  await image.decode();
  const canvas = new OffscreenCanvas(image.width, image.height).getContext("2d");
  canvas.drawImage(image, 0, 0);

  const light = (color) => {
    const [r, g, b] = [0, 8, 16].map((shift) => ((color >> shift) & 255) / 255)
      .map((part) => (part <= 0.04045 ? part / 12.92 : ((part + 0.055) / 1.055) ** 2.4));
    return 0.2126 * r + 0.7152 * g + 0.0722 * b + 0.05;
  };

  const pieces = [];
  const walker = document.createTreeWalker(document.body, NodeFilter.SHOW_TEXT);
  for (let node; (node = walker.nextNode());) {
    const range = document.createRange();
    range.selectNode(node);
    const [box] = range.getClientRects();
    const parent = node.parentElement;
    if (!box || box.bottom > innerHeight || !/[\p{L}\p{N}]/u.test(node.data)) continue;
    if (!parent.closest(selector) || parent.closest(":disabled, .sr-only")) continue;

    const area = [box.x, box.y, box.width, box.height].map((size) => size * devicePixelRatio);
    const counts = new Map();
    for (const color of new Uint32Array(canvas.getImageData(...area).data.buffer)) {
      counts.set(color, (counts.get(color) ?? 0) + 1);
    }

    const [ground, ink = ground] = [...counts.keys()].sort((a, b) => counts.get(b) - counts.get(a));
    const contrast = Math.max(light(ink) / light(ground), light(ground) / light(ink));
    pieces.push({ text: node.data, ground, contrast });
  }

  return pieces;
}

async function measure(tab, selector) {
  await tab.run(async () => {
    await new Promise(requestAnimationFrame);
    await Promise.allSettled(document.getAnimations().map((animation) => animation.finished));
  });

  const { data } = await tab.send("Page.captureScreenshot");
  return tab.run(measureIn, data, selector);
}

function expect(isSo, complaint) {
  if (isSo) return;
  console.error(complaint);
  process.exitCode = 1;
}

async function expectReadable(tab, where, selector) {
  const pieces = await measure(tab, selector);
  expect(pieces.length > 0, `${where}: there's no text`);
  for (const { text, contrast } of pieces) {
    expect(contrast >= leastContrast, `${where}: "${text}" has a contrast of ${contrast.toFixed(1)}`);
  }
}

async function expectCurrentWord(tab, where) {
  await expectReadable(tab, where, ".tile[aria-current=true]");
  const [current] = await measure(tab, ".tile[aria-current=true]");
  const others = await measure(tab, ".tile:not([aria-current=true])");
  expect(others.every((other) => other.ground !== current.ground), `${where}: no word stands out`);
}

for (const theme of ["light", "dark"]) {
  await withTab(async (tab) => {
    await tab.send("Emulation.setDeviceMetricsOverride", {
      width: 1000, height: 1200, deviceScaleFactor: 2, mobile: false,
    });
    await tab.send("Emulation.setEmulatedMedia", {
      features: [
        { name: "forced-colors", value: "active" },
        { name: "prefers-color-scheme", value: theme },
        { name: "prefers-reduced-motion", value: "reduce" },
      ],
    });

    await tab.visit("/new", "#text");
    await tab.type("#title", "Canh");
    await tab.type("#text", canh);
    await tab.click("form button.primary");
    await tab.click(".recipe a.primary");
    await tab.waitFor(".tile");
    await expectCurrentWord(tab, `${theme}, a bare word`);
    await tab.click(".pad [aria-label=đ]");
    await tab.waitFor(".tile .marked");
    await expectCurrentWord(tab, `${theme}, a marked word`);
    await tab.click("#blank-1");
    await tab.waitFor("#blank-1[aria-current=true]");
    await expectCurrentWord(tab, `${theme}, a word under the pointer`);
    await tab.click("#blank-0");

    // The same goes for all the text on every screen.
    const expectScreen = (name) => expectReadable(tab, `${theme}, ${name}`, "body");
    await expectScreen("tapping");
    await tab.click("[role=tab]:last-of-type");
    await tab.type("#typed", "Đô nước vào nôi rồi đun tôi khi sôi");
    await expectScreen("typing");
    await tab.click(".actions .primary");
    await tab.waitFor("#verdict");
    await expectScreen("a checked card");
    for (const address of addresses) {
      await tab.visit(address, "main h1");
      await expectScreen(address);
    }
  });
}
