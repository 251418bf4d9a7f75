#!/usr/bin/env node
// Answers the port Pixels in site/src/colors.tests, since a page test can take a screenshot but
// can't read one. `stet doc TESTS.port` describes the lines that go in and out.
import { readFileSync } from "node:fs";
import { createInterface } from "node:readline";
import { inflateSync } from "node:zlib";

// Returns a function from a point to its red, green and blue.
function readPng(path) {
  const file = readFileSync(path);
  const width = file.readUInt32BE(16), height = file.readUInt32BE(20);
  const channels = { 2: 3, 6: 4 }[file[25]];
  if (file[24] !== 8 || !channels || file[28] !== 0) throw new Error(`${path} isn't plain RGB`);

  const chunks = [];
  for (let at = 8; at < file.length; at += 12 + file.readUInt32BE(at)) {
    if (file.toString("latin1", at + 4, at + 8) !== "IDAT") continue;
    chunks.push(file.subarray(at + 8, at + 8 + file.readUInt32BE(at)));
  }

  // Each row begins with a byte that says how the rest are predicted from their neighbors.
  const bytes = inflateSync(Buffer.concat(chunks)), stride = 1 + width * channels;
  for (let y = 0; y < height; y++) {
    for (let i = 1; i < stride; i++) {
      const at = y * stride + i;
      const left = i > channels ? bytes[at - channels] : 0;
      const up = y > 0 ? bytes[at - stride] : 0;
      const corner = i > channels && y > 0 ? bytes[at - stride - channels] : 0;
      bytes[at] += predict(bytes[y * stride], left, up, corner);
    }
  }

  return (x, y) => {
    if (x < 0 || x >= width || y < 0 || y >= height) throw new Error(`${x}, ${y} is off the screen`);
    const at = y * stride + 1 + x * channels;
    return bytes.subarray(at, at + 3);
  };
}

function predict(filter, left, up, corner) {
  if (filter < 4) return [0, left, up, (left + up) >> 1][filter];
  const error = (guess) => Math.abs(left + up - corner - guess);
  return [left, up, corner].reduce((best, guess) => (error(guess) < error(best) ? guess : best));
}

function commonest(pixelAt, box) {
  const counts = new Map();
  for (let y = box.top; y < box.bottom; y++) {
    for (let x = box.left; x < box.right; x++) {
      const color = pixelAt(x, y).join();
      counts.set(color, (counts.get(color) ?? 0) + 1);
    }
  }

  const [color] = [...counts].reduce((best, entry) => (entry[1] > best[1] ? entry : best));
  const [r, g, b] = color.split(",").map(Number);
  return { r, g, b };
}

function answer(call) {
  if (call.reset) return null;
  const [screenshot, boxes] = call.args;
  const pixelAt = readPng(`tmp/screenshots/${screenshot}.png`);
  return boxes.map((box) => commonest(pixelAt, box));
}

for await (const line of createInterface({ input: process.stdin })) {
  try {
    console.log(JSON.stringify({ ok: answer(JSON.parse(line)) }));
  } catch (error) {
    console.log(JSON.stringify({ stop: error.message }));
  }
}
