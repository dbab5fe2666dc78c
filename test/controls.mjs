// How the scripts find the page's controls, and work those that take more than a click.
export const grid = ".grid"
export const limitAtD = `[aria-label="Crowd limit at D"]`
export const tempoSlider = `[aria-label="Tempo"]`
export const pixelsPerBoat = 9

const streamLabel = "Place in the piece"
const stream = `[aria-label="${streamLabel}"]`

export const jump = (tab, pulse) => tab.type(streamLabel, pulse)

export const totalPulses = async tab => Number(await tab.read(stream, "max"))

// As in "1:10".
export const timeSoFar = tab => tab.read(stream, "aria-valuetext")

export const canUndo = async tab => await tab.read(`[aria-label="Undo"]`, "disabled") == null
