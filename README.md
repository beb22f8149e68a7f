# Tuning a Mountain

A striped mountain, sliced open and drawn by WebGPU. Acid creeps down its cracks, fizzes through the cream chalk and pools on the violet stone. When a cave breaks through to the hillside, mist streams in and it hums like a blown bottle, in rings of its note's color. The notes settle on D minor pentatonic, from D6 down to C1, and when a wall goes, two become one.

- **Tap** to hang a drip, in the sky or inside a cave. Drag one to move it, or tap it to take it down. There can be six, and a seventh takes the place of the one that has been left alone the longest.
- **A second finger** puts the drips back as they were before the first, wherever on the page either lands. Touches then leave them alone until every finger has lifted. Drops that have fallen go on, and there's no zoom.
- **Keys** do the same. W adds a drip, E chooses another, A and D move it across, R and F raise and lower it, and S takes it down. A drip that's against rock goes through to the next cave.
- **Tap a note's name** to hold it. Crystal then keeps the acid off that cave's walls, until you tap it again.
- **Tune,** or T, lets you choose a cave's note, which is its target. Tap a cave and then a note, and the acid stops there. J and L pick a cave, I and K move among the notes, Enter chooses one, and X drops the target.
- **Picking an open cave makes it chime,** so that you can find its note in the chord. Tap it again to hear it again. That needs no wind.
- **The sliders** set the acid's strength, the drip rate and the wind. With no wind there's no hum, once it has had a few seconds to die away.
- **A reload** gives the mountain back as you left it. New mountain asks first, and then replaces it.
- Sound starts at your first tap on the picture, or with Listen. It stops while the tab is hidden or has lost its GPU. While the browser holds it back, the button says Listen, and that, M or a tap on the picture brings it. A tap never undoes your own Mute, and a release whose press was somewhere else isn't a tap. `?` lists the keys.

To run it:

    stet run               # serves it at http://127.0.0.1:8080
    stet prove             # proves the claims
    stet test              # runs the tests, of which the page's need Chromium
    stet test --scripts    # also tries the built site's sound and font sizes, which needs Python too

## The rules

The mountain is a grid of cells. A cave is made of cells that have no rock left, and is open if one of them shares an edge with the sky. Cracks carry acid, but are too fine for the wind, so they neither open a cave nor join two. A cave's size includes any part that's flooded. Acid doesn't bite from outside, so it has to find a crack or a mouth.

- The scale runs from D6 to C1, and a cave that grows by a third is heard to fall. Between slides a note rests in tune, so a large cave can swallow a small one and keep its note.
- An open dent of under 24 cells is silent. A flooded cave hums as if it were dry, since otherwise its note would rise as it filled.
- A cave that comes to rest on a note that's already sounding adds to it within five seconds. To fall into step, one of them strays for a moment by up to a twentieth of a semitone. A unison may still hide a chime.
- There are at most 16 voices. A held cave always keeps its voice and its name, and the other places go to the largest caves that aren't held. With 16 held, a newly opened cave waits.
- There are at most 7,000 drops, and the drips wait while there are that many. At the highest rate, the first three drips give about nine tenths of what the slider asks for, and six give about half.
- In any window from 320 by 568 or 568 by 320 upward, the controls are below all the rock that can dissolve. The mountain shrinks as far as it has to for the heading and instructions to be clear of it and its starting drips. A message may lie over it.
- Forced colors, as in a high-contrast theme, aren't supported.

### Tuning

- In tuning, a tap picks the cave under it, or else the nearest within 20 pixels, and a miss picks none. It never hangs or moves a drip, though the drips' keys still work. Any cave of 24 cells or more can be picked, open or sealed, and it's outlined in white. It stays picked through a join.
- The whole scale is laid out above the sliders, so that no note ever moves, and the mountain makes room for it. Only those from the cave's own note down can be chosen, or from the lower one if it's between two.
- C1 is always on offer, though most mountains are too small for it. It needs 41,240 cells, and the first mountain has 38,716 that can dissolve.
- A cave with a target shows its note, its target, and its size as a share of the smallest that rests on the target. That's rounded down, and stops at 100%. A target brings no acid.
- As soon as a cave has a voice and rests on its target, it's held, the target goes, and one message says so. The bite that brings it there is the last of that step, so it's held at that very size.
- A cave is never both held and aiming. A lower note lets a held cave go, while its own note, or No target, leaves it held. Tapping a name holds the cave and drops its target, in tuning too.
- Rock stands, and turns blue, if its going would make a cave too large for its target or would join two caves that have targets. Acid pays nothing for it. Any other join goes ahead, and the joined cave has the target.
- A sealed cave, or one that's waiting for a voice, has a dimmed name while it's picked or has a target. A tap goes through that name to the picture. Such a cave grows to the largest size that rests on its target, and a sealed one then says that it needs a lower note.
- Names keep clear of each other and of the drips, wherever there's room, at any font size from 16 to 24. One that's in a drip's way, or that sounds and has a target, also keeps off the rock and the text if there's open sky within 140 pixels. A name that has had to move has a line to its cave.
- A silent name also keeps off the text and every cave that can be picked, wherever there's room in the sky or on bare rock. It then stays put until something comes under it, its words need more room, its own place is free, or the view changes. In a crowded window, keeping names off each other comes first.

### The chime

- In tuning, each tap that picks an open cave makes it chime once, and so do J and L. Nothing else does. It starts at once, comes from the side that the cave's mouth is on, and has died away within two seconds. The chord goes on as before. It has no echo, so that it's gone as soon as it's ended.
- **A sealed cave doesn't chime,** since SPEC.md says that it stays silent. Nor does it chime later, if it opens while it's picked. An open cave that's waiting for a voice does chime, though its name says silent, since it lacks only a place in the chord.
- A chime is at the pitch that its cave has now, even between two notes, and whatever its target. It moves with the cave as that grows or joins another, without being struck again.
- One cave chimes at a time. Picking another, even a sealed one, ends the chime. So do a tap that misses, leaving tuning and leaving the mountain.
- There's no chime before the sound has started, while it's muted or held back by the browser, or while the tab is hidden or has lost its GPU. Each of those also ends one for good, and one that's missed isn't played later.
- A tap chimes as the finger comes down. The tap that starts the sound, or brings it back, chimes as it lifts, since a browser may allow no sound till then. If the sound then takes over two seconds to load, that chime is missed.
- Picking a cave changes nothing in the mountain, its holds, its targets or its save.

### Saving

- This browser keeps which mountain it is, the rock in every cell, the held caves, the targets, the drips and the sliders. Drops that are under way are lost, and the evening starts again. Nothing is carved while you're away.
- It's saved when the page is hidden or left, every four seconds while anything changes, and as soon as New mountain is accepted. A browser that's killed may not have written the last minute's saves to its disk.
- **There's one saved mountain for all tabs.** Each tab plays its own, and saves it whole. A tab goes on from the save that it opened on, and saves nothing if nothing has changed since it opened or last saved.
- **A tab replaces another tab's save only if you've changed something in it** since it opened or last saved: a drip, a hold, a target, a slider or the mountain. The acid's work doesn't count, even an arrival. Nor do picks, the sound button, a pinch, choosing a drip with E, or a key that finds nothing to change.
- A tab that has stopped saving for that reason says so, as soon as it's shown or within four seconds. The message goes when it's dismissed, or when the tab saves again.
- If the save can't be read, or couldn't be a real mountain, the first mountain starts with a message, and replaces the save once it changes. The unreadable save isn't kept aside. A save is judged by what a mountain can be like, and not by whether acid could have found its way to each cave.
- A target makes a save unreadable if it's off the scale or has gone by, or if its cave is held, is under 24 cells or would have been held already. A save from before there were targets opens with none.
- If saving fails, the page says so once in that visit, and goes on trying. Both messages stay until they're dismissed.

### What's proved, and where each proof stops

The mountain moves on in steps, 60 to a second, and nothing else changes its rock, caves or drops (world.stet). **The proofs are about the mountain and its save, and not about the page.** That a tap, a key or a slider does what it should, what's drawn, and the sound that comes out are only tested. Any further gap is listed under its rule.

- **Rock disappears only where acid touches it.** A cell loses rock only if a biting drop was in it or beside it, and no cell gains any. No drop bites from the sky, moves into uncracked rock, or goes more than two rows or columns in a step (erosion.stet).
  - That acid carves at all, how fast, and which way a drop goes are only tested.
- **Each drop fades as it's spent.** A bite costs the drop exactly as much as the rock loses (acid.stet). Every drop also weakens at every step, and goes only when it's spent. The only new drops are fresh ones at the drips. They have the chosen strength, and come at the chosen rate unless that would make more than 7,000.
- **A chamber's note always deepens as it grows.** A cave is all the hollow cells that are connected to each other, and its size is their number (caves.stet). No step shrinks or closes a cave, and even one more cell gives a lower pitch. That may be far too little to hear, since a note rests on the scale between slides. But a humming cave that grows by a third falls by at least 1.9 semitones (choir.stet).
  - Turning a pitch into hertz, a name and a color is only tested.
- **No note is too low to hear.** No cave of up to 50,000 cells is more than a tenth of a semitone below C1, which is 33 Hz. No cave that fits in the grid is below the pitch of 20 Hz (scale.stet).
  - That no mountain has 50,000 cells to lose is only tested.
- **A sealed cave stays silent.** A pocket with rock all around it has no voice, and can't chime. Each voice belongs to an open cave of its own, of 24 cells or more, and has that cave's pitch. Every such cave has a voice, unless 16 others do, each of which is held or at least as large. A chord has one tone for each voice, and no others (synth.stet).
  - No proof says that a voice is loud enough to hear. That two on the same note add up is only tested.
- **A held cave keeps its size, its note and its voice** until you let it go. Only a cave that has a voice can be held. Holding one, or letting it go, leaves the other holds and targets as they were, except that a cave which is resting on its target may then be held there.
- **A cave never passes its target.** A cave that has a target has 24 cells or more, isn't held, and is no larger than the largest size that rests on that note (mountain.stet). So it's never as much as 0.06 of a semitone flat of it.
  - No proof says that a cave can get to its target. That only the rock that has to stand is kept, and that a note's sizes run all the way from one slide to the next, are only tested.
- **A target stays with its cave,** even through a join, until the cave is held there or you change it. Choosing a note that's on offer gives the cave that target, or holds it at that note. A cave that has a voice is held as soon as it rests on its target. Two caves that have targets never join, and the acid gives no hold or target to a cave unless some part of it had a target.
  - Which notes are on offer is only tested. So is that the cave is held at the very first size that rests on the note, with one message.
- **A chime is the picked cave's, at that cave's pitch.** It starts only when the page asks for one. An open cave then always chimes, and a sealed one never does. A chime that's brought up to date has its cave's new pitch and mouth, even after a join. Picking again or unpicking ends the old chime (picking.stet). Picking and chiming change nothing in the mountain, its holds or its targets (session.stet).
  - That the page asks only for a tap, J or L that can be heard is only tested. So are that it keeps the chime up to date, and that the other things end it.
- **A mountain that comes back is the one that was saved.** If a save is accepted, it gives the same mountain, with the same rock in every cell. The holds, targets, drips and sliders are as they were. Each cave has the same size and mouth, and so the same note (snapshot.stet).
  - This is checked at every load, which refuses the save if the rebuilt mountain differs. That real saves are accepted, and that your latest changes were saved at all, are only tested. A change in another tab may also have replaced the save.
- **A tab that has no change of yours on record never writes over another's save.** It first looks in storage, and writes only if that's empty or holds what it last found or put there. Nothing else in the page saves through Storage (saving.stet, app.stet), and a pick or a chime is never recorded as a change (session.stet).
  - Which other things are recorded as changes is only tested, and so is keeping track of what the tab last found or put there. A browser has no lock, so a save that another tab made a few milliseconds earlier can be missed.
- **A restored mountain obeys all these rules,** whatever was in storage. It has no rock in the sky, no bite out of stone that can't dissolve, and at most six drips, which hang in air.
  - That its sky, stone and cracks are the ones that it had before is only tested.

### What's only tested

- Drops do creep, fizz, pool and carve, and are gone within 25 seconds.
- The synthesizer plays a voice's frequency, with breath, and follows it as its cave grows or joins another. It gives exact silence for a sealed cave, and for an open one that no wind has blown and nobody has knocked on.
- A cave makes a sounding note stronger in the two channels together, with no click, on any note that two caves have room for. A unison's distortion is under 0.5% for two G4s, and under 2.5% for the largest and deepest that were tried.
- A chime starts at once, comes from its cave's side, follows its pitch and is over in two seconds, with no click. In a gale it more than doubles its note over chords of 1, 3 and 16 voices, though not if many of them share that note. It never clips, and leaves the chord as it was (synth.tests).
- The page plays the note that it shows after Listen. It plays no chord with no wind, and nothing at all after Mute, while hidden or without a GPU. Whenever a browser suspends the sound or refuses to start it, the button says Listen, and a tap, Listen or M asks again. These tests hear each chord and chime at the Loudspeaker port (speaker.tests).
- Chromium's own audio output is silent while the caves are sealed, sounds the first cave's note, obeys Mute and Listen, and sounds a held note again after a real reload. It comes with a tap after a double-click on a link, and comes back after being suspended. With no wind, it chimes for that cave and not for a sealed one (test/listen.py). No test judges whether it sounds good.
- A drop is drawn dimmer and smaller as it's spent, which is tested on its shader's functions. A pool's fading is tested in the picture.
- The rock is drawn open wherever the wind can pass, and whole wherever it can't. That's tested on its shader's function too.
- A touch with several fingers leaves the drips as they were (stage.tests). Only a part of that is proved: undoing a press gives back the same drips in the same order (drips.stet).
- A tap takes down only the nearest drip under the finger, and keys can take any drip into any cave that's four cells wide.
- The controls and the text are clear of the first mountain at 207 sizes of window, in tuning and out of it. The picture and a tap are tried at five.
- When the page saves, what it does with two tabs, and what it says of a damaged save or full storage (session.tests, saving.tests). A mountain that the first version saved still opens, which a change to the geology could break (snapshot.tests).
- A mountain with no targets is carved as it was before there were any, which is tried for a minute on two mountains (world.tests).
- What's on offer, and what each name says of its target, its share and its silence. Tuning is tried by keys, and by taps at 320 by 568 and 568 by 320 (tuner.tests).
- Each note's name stays above the controls and has a place of its own, clear of the drips. A silent one keeps off the caves, and keeps still (labels.tests, stage.tests). Larger fonts are tried in Chromium's own settings (test/font_sizes.py). The names follow Hold and New mountain even while the GPU is gone.
- The picture shows the stone, caves, acid, rings, mist, crystal, picked cave and kept rock where the rules have them, and the sliders, keys and pointer work.

Most of the page's tests use the first mountain, so a change to the flow or the geology can move their times and notes.

### What's checked at run time

Any index, sum, range or `require` that the compiler hasn't proved safe is checked as the page runs. Nothing proves that those checks never fail, and a claim says nothing about a step in which one does.

## The code

It's all in site/src.

| Part | Start with | And then |
|-|-|-|
| The rules | erosion.stet | grid, mountain, caves, scale, acid, flow, drips |
| A new mountain | geology.stet | cracks, dice |
| The voices | world.stet | choir, survey, synth, echo |
| Saving | saving.stet | snapshot, runs |
| The picture | painter.stet | scene, sky, hillside, cutaway, droplets, lighting, rings, mist, marks |
| Tuning | tuner.stet | picking |
| The page | app.stet | session, stage, keys, names, labels, vacancy, speaker, loudspeaker |

The rules run on the CPU, with rock, acid and pitch in whole numbers. The page uses Stet's look, icons, dialog, toasts, tooltips, shortcuts, list keys and gestures. Its sliders are the browser's own, since each has one thumb. The notes on offer are plain buttons, since a menu's Select would open over the rock. It saves through Storage and not a storage.slot, which would follow the other tabs. The layout of a save is recorded in saved/.
