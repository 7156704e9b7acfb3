// The checks that test/pixels.py has Chromium run. Each throws if it finds a fault.

function expect(holds, fault) {
  if (!holds) throw new Error(fault);
}

const parse = svg => new DOMParser().parseFromString(svg, "image/svg+xml").documentElement;

async function pixels(svg) {
  const image = new Image();
  image.src = "data:image/svg+xml," + encodeURIComponent(new XMLSerializer().serializeToString(svg));
  await new Promise((loaded, failed) => { image.onload = loaded; image.onerror = failed; });
  const context = new OffscreenCanvas(image.width, image.height).getContext("2d", { willReadFrequently: true });
  context.drawImage(image, 0, 0);
  return new Uint32Array(context.getImageData(0, 0, image.width, image.height).data.buffer);
}

// A pixel has red in its lowest byte, and alpha in its highest.
function colour(hex) {
  const [r, g, b] = hex.match(/\w\w/g);
  return parseInt("ff" + b + g + r, 16);
}

const channels = pixel => [pixel & 255, pixel >>> 8 & 255, pixel >>> 16 & 255];
const brightness = pixel => ((pixel & 255) + (pixel >>> 8 & 255) + (pixel >>> 16 & 255)) / 3;
const isDark = pixel => brightness(pixel) < 100;
const isLight = pixel => brightness(pixel) > 170;
const isWhite = pixel => channels(pixel).every(level => level > 225);

function isGold(pixel) {
  const [red, green, blue] = channels(pixel);
  return red > 220 && green > 150 && green < 200 && blue < 40;
}

// Whether two drawings are the same, apart from where `isExcused` says that they may differ.
function isSame(one, other, isExcused = () => false) {
  for (let at = 0; at < one.length; at++) {
    if (one[at] !== other[at] && !isExcused(at)) return false;
  }
  return true;
}

// The pixels with some parts taken away. `drawn` is the pixels with them.
async function pixelsWithout(svg, selector, drawn) {
  if (!svg.querySelector(selector)) return drawn;
  const rest = svg.cloneNode(true);
  for (const part of rest.querySelectorAll(selector)) part.remove();
  return pixels(rest);
}

const skinOf = cousin => colour(cousin.querySelector(":scope > ellipse[rx='31']").getAttribute("fill"));

// A cousin's skin, with nothing else in the picture: its colour, and where it is.
const faces = new Map();
async function wholeFace(frame, cousin) {
  const lane = cousin.parentNode.parentNode.cloneNode(false);
  lane.append(cousin.parentNode.cloneNode(true));
  if (!faces.has(lane.outerHTML)) {
    const alone = frame.cloneNode(false);
    alone.append(lane);
    const skin = skinOf(cousin), places = [];
    (await pixels(alone)).forEach((pixel, at) => { if (pixel === skin) places.push(at); });
    faces.set(lane.outerHTML, { skin, places });
  }
  return faces.get(lane.outerHTML);
}

// Everyone who was seen shows every pixel of their face, and nobody else changes any pixel.
async function checkFaces(frame, drawn, seats) {
  for (const { name } of seats.filter(seat => seat.is_seen)) {
    const { skin, places } = await wholeFace(frame, frame.querySelector(".solid." + name));
    expect(places.length >= 500 && places.every(at => drawn[at] === skin), name + " isn't all there");
  }
  const others = seats.filter(seat => seat.is_seen).map(seat => `:not(.${seat.name})`).join("");
  const rest = await pixelsWithout(frame, ".solid" + others, drawn);
  expect(isSame(drawn, rest), "someone unseen shows");
}

// Each cousin alone in each lane, from a first picture, where all six are solid and have their old
// smiles. `inside` and `around` mark what is within their outline, less and plus a margin.
const MARGIN = 5;
const portraits = new Map();
const portraitOf = seat => portraits.get(seat.name + seat.lane);

async function takePortrait(frame, seat) {
  const drawn = await pixelsWithout(frame, `:scope > :not(g), .hat, .solid:not(.${seat.name})`);
  const width = frame.width.baseVal.value;
  const isPaper = at => at >= drawn.length || drawn[at] >>> 24 === 255;  // The feet are out of the picture.
  const paper = [...drawn.keys()].filter(isPaper);
  const lanes = new Set(paper.map(at => Math.floor(2 * (at % width) / width)));
  expect(lanes.size === 1 && lanes.has(seat.lane), seat.name + " is in the wrong lane");

  const edge = paper.filter(at => ![at - 1, at + 1, at - width, at + width].every(isPaper));
  const around = new Uint8Array(drawn.length);
  for (const at of edge) {
    for (let down = -MARGIN; down <= MARGIN; down++) {
      const middle = Math.max(at + down * width, MARGIN);
      around.fill(1, middle - MARGIN, middle + MARGIN + 1);
    }
  }
  const inside = paper.filter(at => !around[at]);
  for (const at of inside) around[at] = 1;
  portraits.set(seat.name + seat.lane, { drawn, width, edge, inside, around, size: paper.length });
}

// A hole has its cousin's shape, and the look that README.md gives it.
function checkHole(drawn, seat, seats) {
  const { width, edge, inside, size } = portraitOf(seat);
  const smaller = seats.filter(other => other.lane === seat.lane).map(portraitOf).filter(other => other.size < size);
  const clear = inside.filter(at => !smaller.some(other => other.around[at]));
  const isFilled = test => clear.length > 1000 && clear.every(at => test(drawn[at]));

  // The share of the outline that has such a pixel on it or next to it.
  const steps = [0, -1, 1, -width, width];
  const edged = test => edge.filter(at => steps.some(step => test(drawn[at + step] ?? 0))).length / edge.length;
  const looks = {
    dark: () => isFilled(isDark) && edged(isWhite) === 1,
    lit: () => isFilled(isLight) && edged(isGold) === 1,
    dashed: () => edged(isWhite) > 0.5 && edged(isWhite) < 0.8,
  };
  expect(looks[seat.hole](), `${seat.name} doesn't show as a ${seat.hole} hole`);
}

async function checkHoles(frame, drawn, seats) {
  const holes = seats.filter(seat => seat.hole);
  for (const seat of holes) checkHole(drawn, seat, seats);

  // Away from the holes, there's only the curtain and the cousins.
  const uncut = await pixelsWithout(frame, ":scope > g > g > :not(.solid)", drawn);
  const cuts = holes.map(seat => portraitOf(seat).around);
  expect(isSame(drawn, uncut, at => cuts.some(cut => cut[at])), "there's a hole too many");
}

// A face is just as it was in the first picture, unless its owner came back. Then the line of the
// mouth has moved, by enough to notice, and the rest is the same.
async function checkSmile(frame, drawn, seat) {
  const { drawn: before, width } = portraitOf(seat);
  const { places: skin } = await wholeFace(frame, frame.querySelector(".solid." + seat.name));
  const rows = [...Map.groupBy(skin, at => Math.floor(at / width)).values()];
  const face = rows.flatMap(row => Array.from({ length: row.at(-1) - row[0] }, (_, across) => row[0] + across));
  const changed = face.filter(at => drawn[at] !== before[at]);
  if (!seat.came_back) return expect(changed.length === 0, seat.name + "'s face has changed");

  const isInk = pixel => brightness(pixel) < 70;
  const gained = changed.filter(at => isInk(drawn[at]) && !isInk(before[at]));
  const lost = changed.filter(at => isInk(before[at]) && !isInk(drawn[at]));
  expect(gained.length >= 10 && lost.length >= 10, seat.name + " has the same old smile");
  const nose = skin.at(-1) - 22 * width;
  expect(changed[0] > nose, `more than ${seat.name}'s smile has changed`);
}

// The places where two drawings differ.
function changes(one, other) {
  const places = [];
  one.forEach((pixel, at) => { if (pixel !== other[at]) places.push(at); });
  return places;
}

// There's a hat only if the birthday cousin is seen. It stands on their hair and is about as tall as
// a face, and it keeps off every face, every ear and the edge of every hole.
async function checkHat(frame, drawn, hatless, seats) {
  const hat = changes(drawn, hatless);
  const wearer = seats.find(seat => seat.has_birthday && seat.is_seen);
  if (!wearer) return expect(hat.length === 0, "there's a hat, and nobody to wear it");

  const { drawn: portrait, width } = portraitOf(wearer);
  const row = at => Math.floor(at / width);
  const crown = row(portrait.findIndex(pixel => pixel >>> 24 === 255));
  const [top, bottom] = [row(hat[0]), row(hat.at(-1))];
  expect(hat.filter(at => portrait[at] >>> 24 === 255).length >= 50 && bottom < crown + 25, "the hat isn't on the hair");
  const isCropped = top === 0;
  expect(isCropped ? hat.length >= 600 : hat.length >= 1000 && bottom - top >= 54 && bottom - top <= 64, "the hat is the wrong size");

  const covered = new Set(hat);
  for (const seat of seats.filter(seat => seat.is_seen)) {
    const ears = colour(frame.querySelector(`.solid.${seat.name} circle[cx='32']`).parentNode.getAttribute("fill"));
    expect(hat.every(at => portraitOf(seat).drawn[at] !== ears), `the hat is on ${seat.name}'s ear`);
  }
  for (const seat of seats.filter(seat => seat.hole)) {
    expect(!portraitOf(seat).edge.some(at => covered.has(at)), `the hat breaks the outline of ${seat.name}'s hole`);
  }
}

// The whole pixels that an element covers. The page is at the top left of the window.
function boxOf(element) {
  const { left, top, right, bottom } = element.getBoundingClientRect();
  return { left: Math.floor(left), top: Math.floor(top), right: Math.ceil(right), bottom: Math.ceil(bottom) };
}

// The same for an <svg> inside the page, which cuts off whatever is outside it.
function windowOf(svg) {
  const [x, y, width, height] = [svg.x, svg.y, svg.width, svg.height].map(length => length.baseVal.value);
  const toPage = svg.parentNode.getScreenCTM();
  const [from, to] = [new DOMPoint(x, y), new DOMPoint(x + width, y + height)].map(at => at.matrixTransform(toPage));
  return { left: from.x, top: from.y, right: to.x, bottom: to.y };
}

function placesIn(sheet, box) {
  expect(box.left >= 0 && box.top >= 0 && box.right <= sheet.right && box.bottom <= sheet.bottom, "something is off the page");
  const places = [];
  for (let y = box.top; y < box.bottom; y++) {
    for (let x = box.left; x < box.right; x++) places.push(y * sheet.right + x);
  }
  return places;
}

// The frames go from left to right, and nothing else on the page changes a pixel of them. So what's
// true of a frame by itself is true of it on the page.
async function checkFrames(page, sheet) {
  const frames = [...page.querySelectorAll(".frame")], boxes = frames.map(windowOf);
  expect(frames.length === 4, "there aren't four frames");
  const bare = page.cloneNode(false);
  bare.append(...frames.map(frame => frame.cloneNode(true)));
  const alone = await pixels(bare);
  boxes.forEach((box, index) => {
    expect(index === 0 || box.left >= boxes[index - 1].right, `frame ${index + 1} is out of its place`);
    expect(placesIn(sheet, box).every(at => sheet.drawn[at] === alone[at]), `frame ${index + 1} is covered`);
  });
}

// Every letter stands out from what it's written on, and no two pieces of writing run together.
async function checkWriting(page, sheet) {
  const blank = await pixelsWithout(page, "[aria-label]", sheet.drawn);
  const owners = new Map();
  for (const writing of page.querySelectorAll("[aria-label]")) {
    const text = writing.getAttribute("aria-label");
    expect(writing.children.length === text.replaceAll(" ", "").length, `"${text}" has letters missing`);
    for (const letter of writing.children) {
      const places = placesIn(sheet, boxOf(letter));
      const standsOut = at => Math.abs(brightness(sheet.drawn[at]) - brightness(blank[at])) > 60;
      expect(places.some(standsOut), `"${text}" can't be read`);
      expect(places.every(at => (owners.get(at) ?? writing) === writing), `"${text}" runs into other writing`);
      for (const at of places) owners.set(at, writing);
    }
  }
}

// Over each name in the line-up is that cousin's face, their back or their hole.
function checkLineUp(page, sheet, looks) {
  for (const [name, look] of Object.entries(looks)) {
    const { top, bottom } = windowOf(page.querySelector("svg:not(.frame)"));
    const label = boxOf(page.querySelector(`[aria-label="${name}" i]`));
    const middle = (label.left + label.right) >> 1;
    const over = from => placesIn(sheet, { left: middle - 20, right: middle + 20, top: from, bottom }).map(at => sheet.drawn[at]);
    const skin = skinOf(page.querySelector(".frame .solid." + name));
    const skinCount = over(top).filter(pixel => pixel === skin).length;
    const chest = over(bottom - 10);
    const shown = skinCount > 400 ? "face" : skinCount > 0 ? "part of a face" : chest.every(isDark) ? "hole" : "back";
    expect(shown === look, `the line-up has ${name}'s ${shown}, and not their ${look}`);
  }
}

// Some of a hat shows over the birthday cousin's name, unless they came out as a hole.
async function checkLineUpHat(page, sheet, looks, birthday) {
  const hat = changes(sheet.drawn, await pixelsWithout(page, "svg svg:not(.frame) .hat", sheet.drawn));
  if (!["face", "back"].includes(looks[birthday])) return expect(hat.length === 0, "the line-up has a hat too many");

  const label = boxOf(page.querySelector(`[aria-label="${birthday}" i]`));
  const middle = (label.left + label.right) / 2;
  expect(hat.length >= 300, "the line-up's hat can't be seen");
  expect(hat.every(at => Math.abs(at % sheet.right - middle) < 30), "the line-up's hat is on somebody else");
}

// Only a lost game has a cross. It's in pencil on white paper, under the picture that the story
// blames. `checkFrames` has seen that it changes no picture.
async function checkCross(page, sheet, wrongFlash) {
  const blank = await pixelsWithout(page, ".cross", sheet.drawn);
  const marked = changes(blank, sheet.drawn);
  if (!wrongFlash) return expect(marked.length === 0, "there's a cross, and the game isn't lost");

  const { left, right, bottom } = windowOf(page.querySelectorAll(".frame")[wrongFlash - 1]);
  const below = new Set(placesIn(sheet, { left, right, top: bottom + 1, bottom: bottom + 20 }));
  expect(marked.every(at => below.has(at) && isWhite(blank[at])), "the cross isn't on its picture's border");
  expect(marked.filter(at => isDark(sheet.drawn[at])).length >= 40, "the cross can't be seen");
}

// Every letter of the mother's note is on its card.
async function checkNote(page, sheet) {
  const blank = await pixelsWithout(page, ".note [aria-label]", sheet.drawn);
  for (const letter of page.querySelectorAll(".note [aria-label] > *")) {
    expect(placesIn(sheet, boxOf(letter)).every(at => isWhite(blank[at])), "the note runs off its card");
  }
}

const checked = new Set();
async function checkPicture(frame, seats) {
  // Many games share a picture.
  const key = frame.innerHTML + JSON.stringify(seats);
  if (checked.has(key)) return;
  checked.add(key);
  const drawn = await pixels(frame);
  const hatless = await pixelsWithout(frame, ".hat", drawn);
  await checkFaces(frame, drawn, seats);
  await checkHoles(frame, hatless, seats);
  await checkHat(frame, drawn, hatless, seats);
  for (const seat of seats.filter(seat => seat.is_seen)) await checkSmile(frame, drawn, seat);
}

async function checkWholePage(page, lineUp, birthday, wrongFlash) {
  document.getElementById("desk").replaceChildren(page);
  const sheet = { ...boxOf(page), drawn: await pixels(page) };
  await checkFrames(page, sheet);
  await checkWriting(page, sheet);
  checkLineUp(page, sheet, lineUp);
  await checkLineUpHat(page, sheet, lineUp, birthday);
  await checkCross(page, sheet, wrongFlash);
  await checkNote(page, sheet);
  page.remove();
}

async function takePortraits({ svg, flashes }) {
  for (const seat of flashes[0] ?? []) {
    if (!portraitOf(seat)) await takePortrait(parse(svg).querySelector(".frame"), seat);
  }
}

async function checkGame({ svg, flashes, line_up, birthday, wrong_flash, whole_page }) {
  const page = parse(svg);
  if (whole_page) await checkWholePage(page, line_up, birthday, wrong_flash);
  for (const [index, seats] of flashes.entries()) {
    await checkPicture(page.querySelectorAll(".frame")[index], seats)
      .catch(error => expect(false, `flash ${index + 1}: ${error.message}`));
  }
}

async function checkAll(games) {
  const faults = [];
  for (const step of [takePortraits, checkGame]) {
    for (const game of games) await step(game).catch(error => faults.push(`${game.title}: ${error.message}`));
  }
  document.getElementById("verdict").textContent = faults.join("\n") || games.length + " agree";
}
