# Tuning a Mountain

This is a web page on which you carve a chord out of a mountain. You drip acid on it, and the acid creeps down the cracks, fizzes through the cream chalk and pools on the violet stone. When a cave breaks through to the hillside, mist streams in and it hums like a blown bottle, in rings of its note's color. The note deepens as the cave grows, so you can stop each cave at the note that you want. When a wall goes, two notes become one.

## Run it

You need Stet, node 22.15 or later, and a browser that has WebGPU. Only Chromium has been tried. Run this in the project's folder, and open http://127.0.0.1:8080.

    stet run

## Tune your first cave

Your first visit begins with the first mountain, on which three drips are already at work. If you've been here before, open a private window to get that mountain again.

1. Press **Listen**, and wait for about ten seconds. A cave opens just left of the summit, and the name **D5** appears beside it.
2. Tap that name. The cave is now held at its note, so you can take your time. If the name has gone on to C5 by then, that will do as well.
3. Press **Tune**, and tap the cave itself. It's outlined in white, and it chimes.
4. Tap **A4** among the notes below the mountain. The cave is let go, and its name shows how far it has got.
5. Within ten seconds the page says "A4 is in tune.", and holds the cave there.

Press Tune again, and you can tap the sky or a cave to hang more drips. The `?` key lists the other keys.

## What's proved, in short

It's proved that rock disappears only where acid touches it, that each drop fades as it's spent, that a cave's note deepens as it grows, and that a sealed cave is silent. It's also proved that a held cave keeps its note, that no cave passes its target, and that a save which is accepted gives back the mountain that was saved.

What's drawn, the sound that comes out, where the names go, and that a tap or a key does what it should are only tested. So is that the acid carves at all. The rules below say where each proof stops.

    stet prove             # proves the claims
    stet test              # runs the tests, of which the page's need Chromium
    stet test --scripts    # also tries the built site's sound and font sizes, which needs Python too

## The rules, and where each proof stops

**A rule that begins in bold is proved,** and any gap in its proof is listed under it. The other rules are at most tested. The proofs are about the mountain and its save, and not about the page. The mountain moves on in steps, 60 to a second, and nothing else changes its rock, caves or drops (world.stet).

### Rock and acid

The mountain is a grid of cells. A cave is made of cells that have no rock left, and is open if one of them shares an edge with the sky. Cracks carry acid, but are too fine for the wind, so they neither open a cave nor join two. Acid doesn't bite from outside, so it has to find a crack or a mouth.

- **Rock disappears only where acid touches it.** A cell loses rock only if a biting drop was in it or beside it, and no cell gains any. No drop bites from the sky, moves into uncracked rock, or goes more than two rows or columns in a step (erosion.stet).
  - That drops creep, fizz, pool and carve at all, how fast, and which way they go are only tested.
- **Each drop fades as it's spent.** A bite costs the drop exactly as much as the rock loses (acid.stet). Every drop also weakens at every step, and goes only when it's spent. The only new drops are fresh ones at the drips. They have the chosen strength, and come at the chosen rate unless that would make more than 7,000.
  - That a drop is gone within 25 seconds is only tested.
- The sliders set the acid's strength, the drip rate and the wind. New mountain asks first, and then replaces the mountain.

### Drips

- Tap to hang a drip, in the sky or inside a cave. Drag one to move it, or tap to take down the nearest under your finger. A release whose press was somewhere else isn't a tap. There can be six drips, and a seventh takes the place of the one that has been left alone the longest.
- Keys do the same, in tuning too. W adds a drip, E chooses another, A and D move it across, R and F raise and lower it, and S takes it down. A drip that's against rock goes through to the next cave, so keys can reach any cave that's four cells wide.
- A second finger puts the drips back as they were before the first, wherever on the page either lands. Touches then leave them alone until every finger has lifted, and drops that have fallen go on. Only a part of this is proved: taking a press back gives the same drips in the same order (pressing.stet).

### Notes and voices

- The notes settle on D minor pentatonic, from D6 down to C1. Between slides a note rests in tune, so a large cave can swallow a small one and keep its note. A cave's size includes any part that's flooded, since otherwise its note would rise as it filled.
- **A chamber's note always deepens as it grows.** A cave is all the hollow cells that are connected to each other, and its size is their number (caves.stet). No step shrinks or closes a cave, and even one more cell gives a lower pitch, though that may be far too little to hear. A humming cave that grows by a third falls by at least 1.9 semitones (choir.stet).
  - Turning a pitch into hertz, a name and a color is only tested.
- **No note is too low to hear.** No cave of up to 50,000 cells is more than a tenth of a semitone below C1, which is 33 Hz. No cave that fits in the grid is below the pitch of 20 Hz (scale.stet).
  - That no mountain has 50,000 cells to lose is only tested.
- **A sealed cave stays silent.** A pocket with rock all around it has no voice, and can't chime. Each voice belongs to an open cave of its own, of 24 cells or more, and has that cave's pitch. There are at most 16 voices. Every such cave has one, unless 16 others do, each of which is held or at least as large. It then waits for a voice. A chord has one tone for each voice, and no others (synth.stet).
  - No proof says that a voice is loud enough to hear.
- A cave that comes to rest on a note that's already sounding adds to it within five seconds, with no click. To fall into step, one of them strays for a moment by up to a twentieth of a semitone.
- Sound starts at your first tap on the picture, or with Listen. It stops while the tab is hidden or has lost its GPU. While the browser holds it back, the button says Listen, and that, M or a tap on the picture brings it. A tap never undoes your own Mute. With no wind there's no hum, once it has had a few seconds to die away.

### Holding and tuning

- Tapping a sounding cave's name holds the cave and drops any target, in tuning too. Crystal then keeps the acid off its walls, until you tap the name again.
- **A held cave keeps its size, its note and its voice** until you let it go. Only a cave that has a voice can be held. Holding one, or letting it go, leaves the other holds and targets as they were, except that a cave which is resting on its target may then be held there.
- Tune, or T, lets you choose a cave's note, which is its target. A tap then picks the cave under it, or else the nearest within 20 pixels, and a miss picks none. It never hangs or moves a drip. J and L pick a cave, I and K move among the notes, Enter chooses one, and X drops the target.
- Any cave of 24 cells or more can be picked, open or sealed. It's outlined in white, and stays picked through a join.
- The whole scale is laid out above the sliders, so that no note ever moves, and the mountain makes room for it. Only those from the cave's own note down are on offer, or from the lower one if it's between two. A lower note lets a held cave go, while its own note, or No target, leaves it held. A target brings no acid.
- **A cave never passes its target.** A cave that has a target has 24 cells or more, isn't held, and is no larger than the largest size that rests on that note (mountain.stet). So it's never as much as 0.06 of a semitone flat of it.
  - No proof says that a cave can get to its target. That a note's sizes run all the way from one slide to the next is only tested, and so is that a cave with no voice grows on to the largest of them.
- **A target stays with its cave,** even through a join, until the cave is held there or you change it. Choosing a note that's on offer gives the cave that target, or holds it at that note. A cave that has a voice is held as soon as it rests on its target, which then goes. Two caves that have targets never join, and the acid gives no hold or target to a cave unless some part of it had a target.
  - The bite that brings a cave there is the last of that step, so it's held at that very size, and one message says so. That's only tested, and so is which notes are on offer.
- Rock stands, and turns blue, if its going would make a cave too large for its target or would join two caves that have targets. Acid pays nothing for it. That any other bite or join goes ahead is only tested.

### The chime

- In tuning, each tap that picks an open cave makes it chime once, so that you can find its note in the chord. So do J and L. The chime needs no wind, starts at once, comes from the side that the cave's mouth is on, and has died away within two seconds. It has no echo, so that it's gone as soon as it's ended.
- **A chime is the picked cave's, at that cave's pitch,** even between two notes and whatever its target. It starts only when the page asks for one. An open cave then always chimes, even one that's waiting for a voice. A sealed one never does, even if it opens while it's picked. A chime that's brought up to date has its cave's new pitch and mouth, even after a join. Picking again or unpicking ends the old chime, so one cave chimes at a time (picking.stet). Picking and chiming change nothing in the mountain, its holds or its targets, and are never recorded as a change to save (session.stet).
  - That the page asks only for a tap, J or L that can be heard, and that it keeps the chime up to date without striking it again, are only tested.
- A tap that misses, leaving tuning, leaving the mountain and whatever stops the sound each end a chime for good. One that's missed while there's no sound isn't played later.
- A tap chimes as the finger comes down. The tap that starts the sound, or brings it back, chimes as it lifts, since a browser may allow no sound till then. If the sound then takes over two seconds to load, that chime is missed.

### Names

A name is what's written beside a cave. Each cave that has a voice has one.

- A cave with a target shows its note, its target, and its size as a share of the smallest that rests on the target. That's rounded down, and stops at 100%.
- A sealed cave, or one that's waiting for a voice, has a dimmed, silent name while it's picked or has a target. A tap goes through that name to the picture. A sealed cave that's as large as its target allows says that it needs a lower note.
- Names stay above the controls. They keep clear of each other and of the drips, wherever there's room, at any font size from 16 to 24. One that's in a drip's way, or that sounds and has a target, also keeps off the rock and the text if there's open sky within 140 pixels. A name that has had to move has a line to its cave.
- A silent name also keeps off the text and every cave that can be picked, wherever there's room in the sky or on bare rock. It then stays put until something comes under it, its words need more room, its own place is free, or the view changes. In a crowded window, keeping names off each other comes first.

### Saving

- This browser keeps which mountain it is, the rock in every cell, the held caves, the targets, the drips and the sliders. It's saved when the page is hidden or left, every four seconds while anything changes, and as soon as New mountain is accepted. On a reload, drops that were under way are lost, and the evening starts again. Nothing is carved while you're away.
- **A mountain that comes back is the one that was saved.** If a save is accepted, it gives back all of those things. Each cave has the same size and mouth, and so the same note (snapshot.stet).
  - This is checked at every load, which refuses the save if the rebuilt mountain differs. That real saves are accepted, and that your latest changes were saved at all, are only tested. A change in another tab may also have replaced the save.
- **A restored mountain obeys all the proved rules,** whatever was in storage. It has no rock in the sky, no bite out of stone that can't dissolve, and at most six drips, which hang in air.
  - That its sky, stone and cracks are the ones that it had before is only tested.
- If the save can't be read, or couldn't be a real mountain, the first mountain starts with a message, and replaces the save once it changes. A save is judged by what a mountain can be like, and not by whether acid could have found its way to each cave.
- A target makes a save unreadable if it's off the scale or has gone by, or if its cave is held, is under 24 cells or would have been held already. A save from before there were targets opens with none.
- If saving fails, the page says so once in that visit, and goes on trying. That message, and the one about an unreadable save, stay until they're dismissed.
- There's one saved mountain for all tabs. Each tab goes on from the save that it opened on, plays its own mountain, and saves it whole. It saves nothing if nothing has changed since it opened or last saved.
- **A tab that has no change of yours on record never writes over another's save.** It first looks in storage, and writes only if that's empty or holds what it last found or put there. Nothing else in the page saves through Storage (saving.stet, app.stet).
  - What's on record is only tested. It's any change to a drip, a hold, a target, a slider or the mountain since the tab opened or last saved. The acid's work doesn't count, even an arrival. Nor do the sound button, a pinch, choosing a drip with E, or a key that finds nothing to change.
  - Keeping track of what the tab last found or put there is only tested too. A browser has no lock, so a save that another tab made a few milliseconds earlier can be missed.
- A tab that has stopped saving for that reason says so, as soon as it's shown or within four seconds. The message goes when it's dismissed, or when the tab saves again.

## The limits

- The drips wait while there are 7,000 drops. At the highest rate, the first three drips give about nine tenths of what the slider asks for, and six give about half.
- C1 is always on offer, though most mountains are too small for it. It needs 41,240 cells, and the first mountain has 38,716 that can dissolve.
- A unison may hide a chime.
- In any window from 320 by 568 or 568 by 320 upward, the controls are below all the rock that can dissolve. The mountain shrinks as far as it has to for the heading and instructions to be clear of it and its starting drips. A message may lie over it, and there's no zoom.
- Forced colors, as in a high-contrast theme, aren't supported.
- An unreadable save isn't kept aside. A browser that's killed may not have written the last minute's saves to its disk.

## How the rest is tested

- The synthesizer plays a voice's frequency, with breath, and follows it as its cave grows or joins another. It gives exact silence for a sealed cave, and for an open one that no wind has blown and nobody has knocked on (synth.tests).
- A unison is tried in the two channels together, on any note that two caves have room for. Its distortion is under 0.5% for two G4s, and under 2.5% for the largest and deepest that were tried.
- A chime makes no click, never clips, and leaves the chord alone. In a gale it more than doubles its note over chords of 1, 3 and 16 voices.
- The page plays the note that it shows. Its tests hear each chord and chime at the Loudspeaker port, where a fake browser suspends the sound or refuses to start it (speaker.tests).
- Chromium's own audio output is tried with sealed caves, the first cave's note, Mute and Listen, a real reload, a double-click on a link, being suspended, and chimes with no wind (test/listen.py). No test judges whether it sounds good.
- The picture shows the stone, caves, acid, fading pools, rings, mist, crystal, picked cave and kept rock where the rules have them. A drop is drawn dimmer and smaller as it's spent, and the rock is drawn open just where the wind can pass. Those two are tested on their shaders' functions.
- The controls and the text are clear of the first mountain at 207 sizes of window, in tuning and out of it. The picture and a tap are tried at five. Tuning is tried by keys, by taps at 320 by 568 and 568 by 320, and by the example above (tuner.tests).
- The names' places are tried in placing.tests and name_views.tests, and with Chromium's own larger fonts in test/font_sizes.py. The names follow Hold and New mountain even while the GPU is gone.
- Reloads, two tabs and damaged saves are tried in saving.tests. A mountain that the first version saved has to open, which a change to the geology could break (snapshot.tests).

Most of the page's tests use the first mountain, so a change to the flow or the geology can move their times and notes. It also moves the sums of a minute's carving that world.tests records.

## What's checked at run time

Any index, sum, range or `require` that the compiler hasn't proved safe is checked as the page runs. Nothing proves that those checks never fail, and a claim says nothing about a step in which one does.

## The code

It's all in site/src.

| Part | Start with | And then |
|-|-|-|
| The rules | erosion.stet | grid, mountain, caves, scale, acid, flow, drips |
| A new mountain | geology.stet | cracks, dice |
| The voices | world.stet | choir, survey |
| The sound | speaker.stet | loudspeaker, synth, echo |
| Saving | saving.stet | choices, snapshot, runs |
| The picture | painter.stet | scene, sky, hillside, cutaway, droplets, lighting, rings, mist, marks |
| The pointer and the keys | pressing.stet | stage, keys |
| Tuning | tuner.stet | picking |
| The names | placing.stet | names, name_views, board, gaps, vacancy, backdrop, plot |
| The page and its loop | app.stet | session, pace, measuring |

A file's tests are in the .tests file of the same name. They share three files of helpers: helpers.tests builds mountains and saves, visiting.tests opens the page and acts on it, and looking.tests reads its picture.

The rules run on the CPU, with rock, acid and pitch in whole numbers. The page uses Stet's look, icons, dialog, toasts, tooltips, shortcuts, list keys and gestures. Its sliders are the browser's own, since each has one thumb. The notes on offer are plain buttons, since a menu's Select would open over the rock. It saves through Storage and not a storage.slot, which would follow the other tabs. The layout of a save is recorded in saved/.
