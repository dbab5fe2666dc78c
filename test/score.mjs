// Reads the notes of a MIDI file that the page saved, as an account of what it should have played.
export function readScore(file) {
  const ticksPerPulse = file.readUInt16BE(12) / 2
  const notes = []
  let at = 14

  function readNumber() {
    let number = 0
    do number = number * 128 + (file[at] & 0x7f); while (file[at++] & 0x80)
    return number
  }

  for (let track = 0; at < file.length; track++) {
    const end = at + 8 + file.readUInt32BE(at + 4)
    at += 8
    for (let ticks = 0; at < end; ) {
      ticks += readNumber()
      const kind = file[at] >> 4
      if (kind == 0x9) notes.push({ track, pulse: ticks / ticksPerPulse, key: file[at + 1] })

      // A meta event says how long it is, a change of program has two bytes, and a note has three.
      at += kind == 0xf ? 3 + file[at + 2] : kind == 0xc ? 2 : 3
    }
  }

  return notes.sort((a, b) => a.pulse - b.pulse)
}
