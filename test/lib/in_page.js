// The half of page.py that runs in the page.
localStorage.setItem("has-seen-demo", "yes");

const find = (selector) => document.querySelector(selector);
const nextFrame = () => new Promise(requestAnimationFrame);

// The picture that's open, as it was drawn.
let picture, pictureFile, pictureCount = 0;

async function until(isTrue, seconds = 120) {
  const deadline = performance.now() + seconds * 1000;
  do {
    if (performance.now() > deadline) throw new Error(`this never came true: ${isTrue}`);
    await nextFrame();
  } while (!isTrue());
}

// While this is set, nobody waits for the page.
let isHurried = false;

// Waits until the page has nothing more to work out or to show.
async function settle(title) {
  if (isHurried) return nextFrame();
  await until(() => find("#paper")?.ariaBusy === "false" && (!title || find("#lines").ariaLabel === title));
  await nextFrame();
  await nextFrame();
}

// The page isn't busy for a frame between two steps that were waiting, so this waits for longer.
async function finish() {
  let lastBusy = performance.now();
  await until(() => {
    if (find("#paper")?.ariaBusy !== "false") lastBusy = performance.now();
    return performance.now() > lastBusy + 1000;
  }, 90);
}

// As on a slow machine, no worker answers until `catchUp`, and nobody waits for the page.
function fallBehind() {
  const [post, held] = [Worker.prototype.postMessage, []];
  Worker.prototype.postMessage = function (...message) { held.push(() => post.apply(this, message)) };
  isHurried = true;
  catchUp = () => {
    [Worker.prototype.postMessage, isHurried] = [post, false];
    for (const send of held) send();
  };
}

// It's a PNG, unless there's a quality for a JPEG.
async function drawPicture(width, height, draw, quality) {
  picture = new OffscreenCanvas(width, height);
  const pen = picture.getContext("2d", { willReadFrequently: true });
  pen.fillStyle = "white";
  pen.fillRect(0, 0, width, height);
  pen.fillStyle = "black";
  draw(pen);
  const format = quality ? "jpeg" : "png";
  const type = `image/${format}`;
  pictureFile = new File([await picture.convertToBlob({ type, quality })], `${++pictureCount}.${format}`, { type });
}

async function dropPicture(title = `${pictureCount}`) {
  const dataTransfer = new DataTransfer();
  dataTransfer.items.add(pictureFile);
  find("#paper").dispatchEvent(new DragEvent("drop", { dataTransfer, bubbles: true, cancelable: true }));
  await settle(title);
}

async function setField(label, value) {
  const field = find(`input[aria-label="${label}"]`);
  field.value = value;
  for (const kind of ["input", "change"]) field.dispatchEvent(new Event(kind, { bubbles: true }));
  await settle();
}

async function click(label) {
  const controls = [...document.querySelectorAll("button, label, [role=menuitem]")];
  controls.find((control) => (control.ariaLabel ?? control.textContent.trim()) === label).click();
  await settle();
}

// The pixels of the latest download.
let saved, savedFile;

async function save(item) {
  const download = new Promise((resolve) => {
    const makeAddress = URL.createObjectURL;
    URL.createObjectURL = (file) => {
      URL.createObjectURL = makeAddress;
      resolve(file);
      return makeAddress(file);
    };
  });
  await click("Save");
  await click(item);
  savedFile = await download;
}

async function readSaved() {
  saved = pixelsOf(await createImageBitmap(savedFile));
}

// `at` gives a pixel as 0xAABBGGRR.
function pixelsOf(source, { width, height } = source, quality = "low") {
  const pen = new OffscreenCanvas(width, height).getContext("2d", { willReadFrequently: true });
  pen.imageSmoothingQuality = quality;
  pen.drawImage(source, 0, 0, width, height);
  const words = new Uint32Array(pen.getImageData(0, 0, width, height).data.buffer);
  return { width, height, words, at: (x, y) => words[y * width + x] };
}

const [CLEAR, RED, GREEN, BLUE, WHITE] = [0, 0xff0000ff, 0xff00ff00, 0xffff0000, 0xffffffff];

const nameOf = (pixel) => ({ [CLEAR]: "blank", [RED]: "red", [GREEN]: "green", [WHITE]: "white" })[pixel] ?? pixel.toString(16);

// On white paper, this grey and lighter ones aren't ink.
const isPaper = (pixel) => (pixel & 0xff) >= 183;

function countPixels({ width, height, at }, isCounted) {
  let count = 0;
  for (let y = 0; y < height; y++) {
    for (let x = 0; x < width; x++) if (isCounted(at(x, y), x, y)) count++;
  }
  return count;
}

// The pixels at which two pictures differ, which is all of them if their sizes do.
function countDifferences(one, other) {
  if (one.width !== other.width || one.height !== other.height) return one.words.length;
  return countPixels(one, (pixel, x, y) => pixel !== other.at(x, y));
}

// The paper's color, darkened by a pixel of the lines. A browser may round that either way.
function isMultiplied(pixel, flat, line) {
  const paper = flat === CLEAR ? WHITE : flat;
  const part = (color, shift) => (color >>> shift) & 0xff;
  return [0, 8, 16, 24].every(
    (shift) => Math.abs(part(pixel, shift) - (part(paper, shift) * part(line, shift)) / 255) < 1.5);
}

function onScreen(x, y) {
  const sheet = find(".sheet").getBoundingClientRect();
  return {
    x: sheet.x + ((x + 0.5) / picture.width) * sheet.width,
    y: sheet.y + ((y + 0.5) / picture.height) * sheet.height,
  };
}

// Numbers from 0 to 1, which are the same on every run.
function randomNumbers(seed) {
  return () => (seed = (seed * 48271) % 2147483647) / 2147483647;
}

// A black outline, whose outer corners are these pixels.
function inkBox(pen, left, top, right, bottom, thickness) {
  [pen.strokeStyle, pen.lineWidth] = ["black", thickness];
  pen.strokeRect(left + thickness / 2, top + thickness / 2, right + 1 - left - thickness, bottom + 1 - top - thickness);
}

// A row of hairline boxes, whose middles are at (200, 200), (500, 200) and so on.
function inkBoxes(pen, count) {
  for (let i = 0; i < count; i++) inkBox(pen, 100 + 300 * i, 100, 300 + 300 * i, 300, 1);
}

function strokeRing(pen, x, y, radius, thickness, color) {
  [pen.strokeStyle, pen.lineWidth] = [color, thickness];
  pen.beginPath();
  pen.arc(x, y, radius, 0, 2 * Math.PI);
  pen.stroke();
}

// Inks a closed polygon with a square nib and no smoothing, so a nib of 1 leaves pixels that only
// touch at their corners.
function inkPolygon(pen, corners, nib) {
  corners.forEach(([fromX, fromY], i) => {
    const [toX, toY] = corners[(i + 1) % corners.length];
    const steps = Math.max(Math.abs(toX - fromX), Math.abs(toY - fromY));
    for (let step = 0; step < steps; step++) {
      const share = step / steps;
      pen.fillRect(Math.round(fromX + (toX - fromX) * share), Math.round(fromY + (toY - fromY) * share), nib, nib);
    }
  });
}

// Four columns of six closed shapes, which differ in their place, slant, nib and shade. The palest
// shade is only just ink.
function inkShapes(pen, seed) {
  const random = randomNumbers(seed);
  const [across, down] = [pen.canvas.width / 4, pen.canvas.height / 6];
  for (let i = 0; i < 24; i++) {
    const [x, y] = [((i % 4) + 0.45 + random() / 10) * across, ((i >> 2) + 0.45 + random() / 10) * down];
    const sides = i < 12 ? 4 : 5 + (i % 7);
    const turn = i < 6 ? Math.PI / 4 : i < 9 ? 0 : random() * Math.PI;
    const radius = Math.min(across, down) * 0.3;
    const corners = Array.from({ length: sides }, (_, k) => {
      const angle = turn + (2 * Math.PI * k) / sides;
      return [Math.round(x + radius * Math.cos(angle)), Math.round(y + radius * Math.sin(angle))];
    });
    pen.fillStyle = ["#000", "#555", "#b0b0b0", "#000", "#b0b0b0"][i % 5];
    inkPolygon(pen, corners, 1 + (i % 3));
  }
}

// Stars whose points taper to nothing, so that their tips are far narrower than a spot of the grid.
function inkStars(pen, seed) {
  const random = randomNumbers(seed);
  const [across, down] = [pen.canvas.width / 2, pen.canvas.height / 3];
  for (let i = 0; i < 6; i++) {
    const [x, y] = [((i % 2) + 0.5) * across, ((i >> 1) + 0.5) * down];
    const [turn, points] = [random() * Math.PI, 3 + i];
    const corners = Array.from({ length: 2 * points }, (_, k) => {
      const radius = Math.min(across, down) * (k % 2 ? 0.04 + random() / 50 : 0.48);
      const angle = turn + (Math.PI * k) / points;
      return [Math.round(x + radius * Math.cos(angle)), Math.round(y + radius * Math.sin(angle))];
    });
    pen.fillStyle = ["#000", "#999"][i % 2];
    inkPolygon(pen, corners, 1 + (i % 3));
  }
}

// Soft rings of blue pencil, of any width and pressure, and a corner that's cross-hatched with it.
function sketchRough(pen, seed) {
  const random = randomNumbers(seed);
  const { width, height } = pen.canvas;
  pen.save();
  for (let i = 0; i < 60; i++) {
    pen.strokeStyle = ["#a4dded", "#7fb8e6", "#5aa0e0", "#4a90d9"][i % 4];
    [pen.lineWidth, pen.globalAlpha] = [1 + (random() ** 3 * width) / 40, Math.min(0.5 + random(), 1)];
    pen.beginPath();
    pen.arc(random() * width, random() * height, (random() * width) / 2, 0, 2 * Math.PI);
    pen.stroke();
  }

  [pen.fillStyle, pen.globalAlpha] = ["#4a90d9", 1];
  pen.beginPath();
  pen.rect(0, 0, width / 3, height / 3);
  pen.clip();
  for (const degrees of [45, -45]) inkHatching(pen, degrees, 6, 2);
  pen.restore();
}

// Rules the whole page with lines at this many degrees from level.
function inkHatching(pen, degrees, apart, thickness) {
  const reach = Math.hypot(pen.canvas.width, pen.canvas.height);
  pen.save();
  pen.rotate((degrees * Math.PI) / 180);
  for (let y = -Math.ceil(reach / apart) * apart; y < reach; y += apart) pen.fillRect(-reach, y, 2 * reach, thickness);
  pen.restore();
}

// A ball on an A4 page at 600 dpi, whose shadow is hatched along both diagonals.
function inkBall(pen, apart) {
  pen.lineWidth = 8;
  pen.arc(2400, 3000, 900, 0, 2 * Math.PI);
  pen.stroke();
  pen.clip();
  pen.beginPath();
  pen.rect(0, 0, pen.canvas.width, pen.canvas.height);
  pen.arc(2150, 2750, 900, 0, 2 * Math.PI);
  pen.clip("evenodd");
  for (const degrees of [45, -45]) inkHatching(pen, degrees, apart, 3);
}

// What an ordinary paint bucket makes of the picture, at the size that it's saved at: `of` numbers
// the stretches of white from 1, and is 0 elsewhere.
function findRegions(quality) {
  const { width, height, words } = pixelsOf(picture, saved, quality);
  const [of, sizes, queue] = [new Int32Array(words.length), [0], new Int32Array(words.length)];
  for (let first = 0; first < words.length; first++) {
    let [done, count] = [0, 0];
    const enter = (pixel) => {
      if (of[pixel] === 0 && words[pixel] === WHITE) [of[pixel], queue[count++]] = [sizes.length, pixel];
    };
    if (of[first] !== 0) continue;
    enter(first);
    while (done < count) {
      const pixel = queue[done++];
      if (pixel % width > 0) enter(pixel - 1);
      if (pixel % width < width - 1) enter(pixel + 1);
      if (pixel >= width) enter(pixel - width);
      if (pixel < words.length - width) enter(pixel + width);
    }
    if (count > 0) sizes.push(count);
  }
  return { width, height, of, sizes };
}

// Compares a colored picture of any size with the regions. Each should be of one solid color, and
// no other. Sealed specks aren't rooms, and a pixel with ink in it may have the color of either side.
function judge(colored, regions) {
  const under = (count, otherCount) =>
    Int32Array.from({ length: count }, (_, i) => Math.floor(((i + 0.5) * otherCount) / count));
  const hasInk = new Uint8Array(colored.words.length);
  const [columns, rows] = [under(regions.width, colored.width), under(regions.height, colored.height)];
  for (let pixel = regions.of.indexOf(0); pixel >= 0; pixel = regions.of.indexOf(0, pixel + 1)) {
    hasInk[rows[Math.floor(pixel / regions.width)] * colored.width + columns[pixel % regions.width]] = 1;
  }

  const [across, down] = [under(colored.width, regions.width), under(colored.height, regions.height)];
  const colors = regions.sizes.map(() => undefined);
  const flecks = countPixels(colored, (pixel, x, y) => {
    const region = regions.of[down[y] * regions.width + across[x]];
    if (hasInk[y * colored.width + x] || regions.sizes[region] < 200) return false;
    colors[region] ??= pixel;
    return pixel !== colors[region] || pixel >>> 24 !== 255;
  });
  return { colors: new Set(colors.filter((color) => color !== undefined)).size, flecks };
}
