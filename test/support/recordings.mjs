// Makes the bytes of sound and video files, both good and damaged.

// A WAV file of silence, with 8,000 samples of one byte for each second.
export function silence(seconds) {
  const wav = Buffer.alloc(44 + seconds * 8000, 128);
  wav.write("RIFF....WAVEfmt ");
  wav.write("data", 36);
  const fields = { 4: wav.length - 8, 16: 16, 20: 0x10001, 24: 8000, 28: 8000, 32: 0x80001, 40: wav.length - 44 };
  for (const [at, value] of Object.entries(fields)) wav.writeUInt32LE(value, Number(at));
  return wav;
}

const hex = (digits) => Buffer.from(digits, "hex");
const number = (value, bytes) => hex(value.toString(16).padStart(2 * bytes, "0"));
const element = (id, ...parts) => {
  const body = Buffer.concat(parts.map((part) => Buffer.from(part)));
  return Buffer.concat([hex(id), number(0x4000 | body.length, 2), body]);
};

// A WebM file with one track, which repeats `frame` 50 times a second.
function webm(seconds, track, frame, statesLength) {
  const frames = Array.from({ length: 50 }, (_, i) => element("a3", hex("81"), number(20 * i, 2), hex("80"), frame));
  const millis = Buffer.alloc(4);
  millis.writeFloatBE(1000 * seconds);
  return Buffer.concat([
    element("1a45dfa3", element("4282", "webm")),
    hex("1853806701ffffffffffffff"), // This begins a segment of unknown size.
    element("1549a966", element("2ad7b1", number(1_000_000, 3)), statesLength ? element("4489", millis) : ""),
    element("1654ae6b", element("ae", element("d7", [1]), ...track)),
    ...Array.from({ length: seconds }, (_, i) => element("1f43b675", element("e7", number(1000 * i, 4)), ...frames)),
  ]);
}

const soundTrack = [
  element("83", [2]),
  element("86", "A_OPUS"),
  element("63a2", "OpusHead", hex("0101000080bb0000000000")),
  element("e1", element("b5", hex("473b8000")), element("9f", [1])),
];

// A WebM file of silence that doesn't state its length, like one from the browser's own recorder.
export const recordedSilence = (seconds) => webm(seconds, soundTrack, hex("f8fffe"), false);

// A video that gives its length, and only then turns out to have pictures that can't be decoded.
export function damagedVideo(seconds) {
  const track = [element("83", [1]), element("86", "V_VP8"), element("e0", element("b0", [16]), element("ba", [16]))];
  return webm(seconds, track, hex("10ffff9d012a10001000ffffffff"), true);
}

// A sound file that gives its length, and has no sound that can be decoded.
export const damagedSound = (seconds) => webm(seconds, soundTrack, hex("ffffff"), true);

// An MP3 of 40 seconds with no Xing header. Its bit rate drops, so Chromium first puts it at 0:21.
export function misjudgedSilence() {
  const frame = (index, kbps) => Buffer.concat([Buffer.from([255, 0xfb, (index << 4) | 4, 0xc0])], 3 * kbps);
  return Buffer.concat([...Array(400).fill(frame(13, 256)), ...Array(1267).fill(frame(7, 96))]);
}
