#!/usr/bin/env node
// Provides the Screenshots port of site/src/helpers/pixels.tests, since a test can't read files itself.
// The protocol is in `stet doc TESTS.port`.
import { readFileSync } from "node:fs";
import { createInterface } from "node:readline";
import { inflateSync } from "node:zlib";

// Reads only what Chromium writes, which is 8-bit RGB or RGBA with no interlacing.
function decodePng(file) {
  const [width, height] = [file.readUInt32BE(16), file.readUInt32BE(20)];
  const channels = { 2: 3, 6: 4 }[file[25]];
  if (file[24] !== 8 || !channels || file[28] !== 0) throw new Error("an unexpected kind of PNG");

  const chunks = [];
  for (let at = 8; at < file.length; at += 12 + file.readUInt32BE(at)) {
    if (file.toString("latin1", at + 4, at + 8) !== "IDAT") continue;
    chunks.push(file.subarray(at + 8, at + 8 + file.readUInt32BE(at)));
  }

  const data = inflateSync(Buffer.concat(chunks));
  const stride = 1 + width * channels;
  const rows = [];
  for (let y = 0; y < height; y++) {
    const row = data.subarray(y * stride + 1, (y + 1) * stride);
    const above = rows[y - 1] ?? Buffer.alloc(row.length);
    for (let i = 0; i < row.length; i++) {
      const left = i < channels ? 0 : row[i - channels];
      const corner = i < channels ? 0 : above[i - channels];
      row[i] += predict(data[y * stride], left, above[i], corner);
    }
    rows.push(row);
  }
  return { width, height, channels, rows };
}

function predict(filter, left, above, corner) {
  if (filter < 4) return [0, left, above, (left + above) >> 1][filter];
  const guess = left + above - corner;
  const nearer = (a, b) => (Math.abs(guess - a) <= Math.abs(guess - b) ? a : b);
  return nearer(nearer(left, above), corner);
}

function crop(name, left, top, width, height) {
  const picture = decodePng(readFileSync(`tmp/screenshots/${name}.png`));
  if (left < 0 || top < 0 || left + width > picture.width || top + height > picture.height) {
    throw new Error(`${width} by ${height} at ${left}, ${top} isn't all on the screen in ${name}.png`);
  }

  const colors = [];
  for (const row of picture.rows.slice(top, top + height)) {
    for (let x = left; x < left + width; x++) {
      const [r, g, b] = row.subarray(x * picture.channels);
      colors.push(r, g, b);
    }
  }
  return Buffer.from(colors).toString("base64");
}

for await (const line of createInterface({ input: process.stdin })) {
  const request = JSON.parse(line);
  try {
    console.log(JSON.stringify({ ok: "reset" in request ? null : crop(...request.args) }));
  } catch (error) {
    console.log(JSON.stringify({ stop: error.message }));
  }
}
