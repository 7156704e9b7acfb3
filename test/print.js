// What test/print.py has Chromium run, to compare a picture of a sheet with one of the screen.

const WIDTH = 1500, HEIGHT = 1020, SQUARE = 20;

async function pixels(png) {
  const image = await createImageBitmap(await (await fetch("data:image/png;base64," + png)).blob());
  const context = new OffscreenCanvas(image.width, image.height).getContext("2d");
  context.drawImage(image, 0, 0);
  return context.getImageData(0, 0, image.width, image.height);
}

// The box around every pixel that has this colour.
function boxOf({ data, width }, [red, green, blue]) {
  let left = Infinity, top = Infinity, right = 0, bottom = 0;
  for (let at = 0; at < data.length; at += 4) {
    if (data[at] !== red || data[at + 1] !== green || data[at + 2] !== blue) continue;
    const x = at / 4 % width, y = Math.floor(at / 4 / width);
    left = Math.min(left, x), top = Math.min(top, y), right = Math.max(right, x + 1), bottom = y + 1;
  }
  return { left, top, scale: (right - left) / WIDTH, stretch: (bottom - top) / HEIGHT };
}

// The mean colour of a square of the page, wherever the page is in the picture.
function meanColour({ data, width }, { left, top, scale, stretch }, x, y) {
  const sums = [0, 0, 0];
  for (let down = y + 0.5; down < y + SQUARE; down++) {
    for (let across = x + 0.5; across < x + SQUARE; across++) {
      const at = 4 * (Math.floor(top + down * stretch) * width + Math.floor(left + across * scale));
      for (let channel = 0; channel < 3; channel++) sums[channel] += data[at + channel];
    }
  }
  return sums.map(sum => sum / SQUARE ** 2);
}

// The square whose colour differs most, and by how many levels in 255. The page is found by its
// background, which is what the screen has at its top left.
async function worstSquare(screenPng, sheetPng) {
  const pictures = [await pixels(screenPng), await pixels(sheetPng)];
  const boxes = pictures.map(picture => boxOf(picture, pictures[0].data));
  if (boxes[1].scale < 0) return { x: 0, y: 0, levels: 255 };

  // The squares overlap, so that a mark as small as the cross is mostly inside one of them.
  let worst = { levels: -1 };
  for (let y = 0; y + SQUARE <= HEIGHT; y += SQUARE / 2) {
    for (let x = 0; x + SQUARE <= WIDTH; x += SQUARE / 2) {
      const [shown, printed] = pictures.map((picture, index) => meanColour(picture, boxes[index], x, y));
      const levels = Math.round(Math.max(...shown.map((level, channel) => Math.abs(level - printed[channel]))));
      if (levels > worst.levels) worst = { x, y, levels };
    }
  }
  return worst;
}
