// A WAV file of silence, with 8,000 samples of one byte for each second.
export function silence(seconds) {
  const wav = Buffer.alloc(44 + seconds * 8000, 128);
  wav.write("RIFF....WAVEfmt ");
  wav.write("data", 36);
  const fields = { 4: wav.length - 8, 16: 16, 20: 0x10001, 24: 8000, 28: 8000, 32: 0x80001, 40: wav.length - 44 };
  for (const [at, value] of Object.entries(fields)) wav.writeUInt32LE(value, Number(at));
  return wav;
}
