// chromium.py runs this in the tab before the page's own script, and the scripts then call its steps.

// Whatever the page connects to the speakers also goes to this analyser.
let ear = null
const connect = AudioNode.prototype.connect
AudioNode.prototype.connect = function (target, ...rest) {
  if (target instanceof AudioDestinationNode) {
    ear ??= new AnalyserNode(this.context, { fftSize: 16384, smoothingTimeConstant: 0 })
    connect.call(this, ear)
  }

  return connect.call(this, target, ...rest)
}

// The frames' clock moves only in `advance`, so the mountain is the same on a slow machine.
let frameTime = 0
const requestFrame = window.requestAnimationFrame.bind(window)
window.requestAnimationFrame = callback => requestFrame(() => callback(frameTime))

// Drawing in software is slow, so each draw is only counted.
let draws = 0
GPURenderPassEncoder.prototype.draw = GPURenderPassEncoder.prototype.drawIndexed = () => { draws += 1 }

const sleep = ms => new Promise(resolve => setTimeout(resolve, ms))

async function until(what, isTrue, seconds = 60) {
  const deadline = Date.now() + seconds * 1000
  while (!isTrue()) {
    if (Date.now() > deadline) throw new Error(`Gave up waiting for ${what}.`)
    await sleep(5)
  }
}

async function nextDraw() {
  const before = draws
  await until("a frame", () => draws > before, 240)
}

async function advance(seconds) {
  for (let k = 0; k < seconds * 10; k++) {
    frameTime += 100
    await nextDraw()
  }
}

function click(label) {
  [...document.querySelectorAll("button")].find(button => button.textContent == label).click()
}

function press(key) {
  document.querySelector("main").dispatchEvent(new KeyboardEvent("keydown", { key, bubbles: true }))
}

function slide(label, value) {
  const { control } = [...document.querySelectorAll("label")].find(it => it.textContent == label)
  control.value = value
  control.dispatchEvent(new Event("input", { bubbles: true }))
}

function peak() {
  const samples = new Float32Array(ear.fftSize)
  ear.getFloatTimeDomainData(samples)
  return Math.max(...samples.map(Math.abs))
}

function loudestHertz() {
  const decibels = new Float32Array(ear.frequencyBinCount)
  ear.getFloatFrequencyData(decibels)
  return decibels.indexOf(Math.max(...decibels)) * ear.context.sampleRate / ear.fftSize
}

// A semitone there is about 35 hertz.
const isSoundingD5 = () => peak() > 0.01 && Math.abs(loudestHertz() - 587.3) < 5

async function listen() {
  await nextDraw()
  click("Listen")
  await until("the audio thread", () => ear?.context.currentTime > 0)
  await advance(5)
  const start = ear.context.currentTime
  await until("a second of output", () => ear.context.currentTime > start + 1)
  if (peak() != 0) throw new Error("There's sound while every cave is sealed.")

  await advance(6)
  await until("the name D5", () => document.querySelector(".name")?.textContent == "D5")
  await until("the first cave's D5", isSoundingD5)

  click("Mute")
  await until("silence after Mute", () => peak() < 0.0001)

  click("Listen")
  await until("D5 again after Listen", isSoundingD5)

  // The frames' clock has stopped, so only leaving the page can save this.
  click("D5")
}

async function listenAfterReload() {
  await until("the held D5", () => document.querySelector(".name[aria-pressed=true]")?.textContent == "D5")
  await nextDraw()
  await advance(1)
  if (ear) throw new Error("There's sound before Listen.")
  if (document.querySelector(".toast")) throw new Error("There's a message after a reload.")

  click("Listen")
  await until("D5 after a reload", () => ear && isSoundingD5())
  await listenForChime()
}

async function listenForChime() {
  slide("Drip rate", 0)
  slide("Wind", 0)
  await advance(7)
  await until("silence with no wind", () => peak() < 0.0001)

  // The two caves on the left are sealed.
  for (const key of "tll") press(key)
  await until("a sealed cave's name", () => document.querySelector(".name.silent.picked"))
  const start = ear.context.currentTime
  await until("a second of output", () => ear.context.currentTime > start + 1)
  if (peak() >= 0.0001) throw new Error("A sealed cave has chimed.")

  // A busy machine may not get to listen while one chime lasts, so this goes on knocking.
  press("l")
  const knocking = setInterval(() => { for (const key of "jl") press(key) }, 3000)
  await until("the D5's chime", isSoundingD5)
  clearInterval(knocking)
  await until("the chime's end", () => peak() < 0.0001)
}

async function showLink(address) {
  document.body.innerHTML = `<a href="${address}" style="position: fixed; inset: 0"></a>`
  await new Promise(resolve => requestFrame(() => requestFrame(resolve)))
}

const soundButton = () => document.querySelector(".sound").textContent

function middleOf(selector) {
  const { x, y, width, height } = document.querySelector(selector).getBoundingClientRect()
  return { x: x + width / 2, y: y + height / 2 }
}

async function openFirstCave() {
  await nextDraw()
  await advance(11)
  await until("the name D5", () => document.querySelector(".name")?.textContent == "D5")
}

async function expectHeldBack() {
  await sleep(500)
  await until("Listen, while the sound is held back", () => soundButton() == "Listen", 10)
  if (ear?.context.state == "running") throw new Error("The sound isn't being held back.")
}

// The ear still has what it heard before it was suspended, until the context has run for a while.
async function hearAfresh() {
  await until("the audio thread", () => ear?.context.state == "running")
  const start = ear.context.currentTime
  await until("half a second of output", () => ear.context.currentTime > start + 0.5)
}

async function expectHeard() {
  await hearAfresh()
  await until("the D5, and Mute", () => isSoundingD5() && soundButton() == "Mute")
}

async function expectMuted() {
  await until("silence after Mute and a tap", () => peak() < 0.0001)
  if (soundButton() != "Listen") throw new Error("A tap has undone Mute.")
}

async function aimEveryCave() {
  await nextDraw()
  await advance(60)
  for (const key of "ct") press(key)
  for (let k = 0; k < 18; k++) {
    press("l")
    await nextDraw()
    await nextDraw()
    click("C3")
  }
}

async function expectNamesApart(fontSize) {
  await until("the font size", () => getComputedStyle(document.documentElement).fontSize == `${fontSize}px`)
  await nextDraw()
  await nextDraw()
  const names = [...document.querySelectorAll(".name")].filter(name => name.textContent.includes("→ C3"))
  if (names.length != 18) throw new Error(`${names.length} names have the target.`)

  const boxes = names.map(name => name.getBoundingClientRect())
  const overlap = (a, b) => a.left < b.right && b.left < a.right && a.top < b.bottom && b.top < a.bottom
  const pairs = boxes.flatMap((box, k) => boxes.slice(0, k).filter(other => overlap(box, other)))
  if (pairs.length > 0) throw new Error(`${pairs.length} pairs of names overlap.`)
}
