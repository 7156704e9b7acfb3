// The checks that test/pixels.py has Chromium run. Each throws if it finds a fault.

function expect(holds, fault) {
  if (!holds) throw new Error(fault);
}

async function pixels(svg) {
  const image = new Image();
  image.src = "data:image/svg+xml," + encodeURIComponent(new XMLSerializer().serializeToString(svg));
  await new Promise((loaded, failed) => { image.onload = loaded; image.onerror = failed; });
  const context = new OffscreenCanvas(image.width, image.height).getContext("2d", { willReadFrequently: true });
  context.drawImage(image, 0, 0);
  return new Uint32Array(context.getImageData(0, 0, image.width, image.height).data.buffer);
}

// A pixel has red in its lowest byte, and alpha in its highest.
function colour(hex) {
  const [r, g, b] = hex.match(/\w\w/g);
  return parseInt("ff" + b + g + r, 16);
}

function without(svg, selector) {
  const rest = svg.cloneNode(true);
  for (const part of rest.querySelectorAll(selector)) part.remove();
  return rest;
}

// A cousin's skin, with nothing else in the picture: its colour, and where it is.
const faces = new Map();
async function wholeFace(frame, cousin) {
  const lane = cousin.parentNode.parentNode.cloneNode(false);
  lane.append(cousin.parentNode.cloneNode(true));
  if (!faces.has(lane.outerHTML)) {
    const alone = frame.cloneNode(false);
    alone.append(lane);
    const skin = colour(cousin.querySelector(":scope > ellipse[rx='31']").getAttribute("fill")), places = [];
    (await pixels(alone)).forEach((pixel, at) => { if (pixel === skin) places.push(at); });
    faces.set(lane.outerHTML, { skin, places });
  }
  return faces.get(lane.outerHTML);
}

// Everyone who was seen shows every pixel of their face, and nobody else changes any pixel.
async function checkFaces(frame, drawn, seats) {
  for (const { name } of seats.filter(seat => seat.is_seen)) {
    const { skin, places } = await wholeFace(frame, frame.querySelector(".solid." + name));
    expect(places.length >= 500 && places.every(at => drawn[at] === skin), name + " isn't all there");
  }
  const others = seats.filter(seat => seat.is_seen).map(seat => `:not(.${seat.name})`).join("");
  const rest = await pixels(without(frame, ".solid" + others));
  expect(rest.every((pixel, at) => pixel === drawn[at]), "someone unseen shows");
}

// The whole pixels that an element covers. The page is at the top left of the window.
function boxOf(element) {
  const { left, top, right, bottom } = element.getBoundingClientRect();
  return { left: Math.floor(left), top: Math.floor(top), right: Math.ceil(right), bottom: Math.ceil(bottom) };
}

// The same for an <svg> inside the page, which cuts off whatever is outside it.
function windowOf(svg) {
  const [x, y, width, height] = [svg.x, svg.y, svg.width, svg.height].map(length => length.baseVal.value);
  const toPage = svg.parentNode.getScreenCTM();
  const [from, to] = [new DOMPoint(x, y), new DOMPoint(x + width, y + height)].map(at => at.matrixTransform(toPage));
  return { left: from.x, top: from.y, right: to.x, bottom: to.y };
}

function placesIn(sheet, box) {
  expect(box.left >= 0 && box.top >= 0 && box.right <= sheet.right && box.bottom <= sheet.bottom, "something is off the page");
  const places = [];
  for (let y = box.top; y < box.bottom; y++) {
    for (let x = box.left; x < box.right; x++) places.push(y * sheet.right + x);
  }
  return places;
}

// The frames go from left to right, and nothing else on the page changes a pixel of them. So what's
// true of a frame by itself is true of it on the page.
async function checkFrames(page, sheet) {
  const frames = [...page.querySelectorAll(".frame")], boxes = frames.map(windowOf);
  expect(frames.length === 4, "there aren't four frames");
  const bare = page.cloneNode(false);
  bare.append(...frames.map(frame => frame.cloneNode(true)));
  const alone = await pixels(bare);
  boxes.forEach((box, index) => {
    expect(index === 0 || box.left >= boxes[index - 1].right, `frame ${index + 1} is out of its place`);
    expect(placesIn(sheet, box).every(at => sheet.drawn[at] === alone[at]), `frame ${index + 1} is covered`);
  });
}

const checked = new Set();
async function checkPicture(frame, seats) {
  // Many games share a picture.
  const key = frame.innerHTML + JSON.stringify(seats);
  if (checked.has(key)) return;
  checked.add(key);
  const drawn = await pixels(frame);
  await checkFaces(frame, drawn, seats);
}

async function checkWholePage(page) {
  document.getElementById("desk").replaceChildren(page);
  const sheet = { ...boxOf(page), drawn: await pixels(page) };
  await checkFrames(page, sheet);
  page.remove();
}

async function checkGame({ svg, flashes, whole_page }) {
  const page = new DOMParser().parseFromString(svg, "image/svg+xml").documentElement;
  if (whole_page) await checkWholePage(page);
  for (const [index, seats] of flashes.entries()) {
    await checkPicture(page.querySelectorAll(".frame")[index], seats)
      .catch(error => expect(false, `flash ${index + 1}: ${error.message}`));
  }
}

async function checkAll(games) {
  const faults = [];
  for (const game of games) await checkGame(game).catch(error => faults.push(`${game.title}: ${error.message}`));
  document.getElementById("verdict").textContent = faults.join("\n") || games.length + " agree";
}
