# Tuning a Mountain

A striped mountain, sliced open and drawn by WebGPU. Acid creeps down its cracks, fizzes through the cream chalk and pools on the violet stone. When a cave breaks through to the hillside, mist streams in and it hums like a blown bottle, in rings of its note's color. The notes settle on D minor pentatonic, from A5 down to D1, and when a wall goes, two become one.

- **Tap** to hang a drip, in the sky or inside a cave. Drag one to move it, or tap it to take it down. There can be six.
- **Tap a note's name** to hold it. Crystal then keeps the acid off that cave's walls, until you tap it again.
- **The sliders** set the acid's strength, the drip rate and the wind. With no wind there's no sound.
- Sound starts at your first tap on the picture, or with Listen. `?` lists the keys.

To run it:

    stet run      # serves it at http://127.0.0.1:8080
    stet prove    # proves the claims
    stet test     # runs the tests, of which the page's need Chromium

## The rules

The mountain is a grid of cells. A cave is made of cells that have no rock left, and is open if one of them shares an edge with the sky. Cracks carry acid, but are too fine for the wind, so they neither open a cave nor join two. A cave's size includes any part that's flooded. Acid doesn't bite from outside, so it has to find a crack or a mouth.

These are **proved**:

- **Rock disappears only where acid touches it.** In a step, a cell loses rock only if a drop was in it or beside it, and no cell gains any (erosion.stet).
- **Each drop fades as it's spent.** Biting costs the drops exactly as much as the rock loses. Fading weakens every drop and removes just the spent ones, and moving never refreshes one (acid.stet, flow.stet).
- **A chamber's note always deepens as it grows.** A cave's size is the number of its cells, and hollow cells that touch are in the same cave. No step shrinks or closes a cave, and even one more cell gives a lower pitch (caves.stet, scale.stet).
- **A sealed cave stays silent.** A cave has a pitch exactly when it's open, and each voice belongs to an open cave and has its pitch (caves.stet, choir.stet).
- **A held cave keeps its size and its note** through every step (mountain.stet, erosion.stet).

These are **only tested**:

- Caves that don't touch are kept apart, which is compared with a flood fill.
- Drops do creep, pool and carve, stay out of uncracked rock, and are gone within 25 seconds.
- Open caves do get voices. Those under 24 cells are too small to hear, and only the largest 16 sound.
- The synthesizer plays a voice's frequency, and exact silence for a sealed cave. No test listens to the browser's own output.
- The picture shows the stone, caves, acid, rings, mist and crystal where the rules have them, and the controls work.

## The code

It's all in site/src.

| Part | Start with | And then |
|-|-|-|
| The rules | erosion.stet | grid, mountain, caves, scale, acid, flow, drips |
| A new mountain | geology.stet | cracks, dice |
| The voices | world.stet | choir, survey, synth, echo |
| The picture | painter.stet | scene, sky, hillside, cutaway, droplets, lighting, rings, mist |
| The page | app.stet | session, stage, labels, speaker |

The rules run on the CPU, with rock, acid and pitch in whole numbers. The page uses Stet's look, icons, dialog, toasts, tooltips, shortcuts and gestures. Its sliders are the browser's own, since each has one thumb.
