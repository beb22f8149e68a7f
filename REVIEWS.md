# Reviews

## 2027-01-08, at d800a54

**Two bugs were found,** and three more things are for the owner to decide. This review looked where the one below didn't, whose three questions are still open.

### Bugs

1. **Arriving by a double-click can leave the page silent for the whole visit, while its button says Mute.**
   - Input: on another site, double-click a link to the page, so that the second press comes before the page arrives and its release lands on the picture. Then tap the picture.
   - To repeat it, link from `localhost` to `127.0.0.1`, and delay the page's HTML by 100 ms. Click, wait 60 ms, and hold the second press for 120 ms. It happened in all 7 tries with a delay of 80 to 300 ms and a second press of 120 to 600 ms. It didn't in 6 with a delay of 50 ms or less, where the second press came after the page. A mouse release on the picture with no press, as a visit's first input, does it too.
   - Right answer: sound. README.md says "Sound starts at your first tap on the picture, or with Listen."
   - What it did: the button said Mute on arrival. With three caves open, the browser's output was exactly 0 after a tap, after Mute and Listen, after M twice, and for a chime. Its AudioContext stayed suspended, and there was no message. Only a reload brought sound. After a single click on the link, the same steps gave peaks of 0.12 to 0.28.
   - Mute and Listen also didn't bring back sound that a script had suspended. A phone may do that for a call, but no real phone was tried.
2. **With a larger font size in the browser's settings, names cover each other though there's room.** This is minor.
   - Input: set Chromium's font size to 24 (Very large), in a window of 1200 by 750. Leave the first mountain for 60 seconds, take down the drips, give each of its 18 caves the target C3, and reload.
   - Right answer: no overlap, since most of the sky is empty. README.md says "Names keep clear of each other and of the drips, wherever there's room."
   - What it did: 13 pairs overlapped, by about 13 pixels, which cut through shares such as "8%, silent". At size 20 (Large) it was 5 pairs, by about 4 pixels, and at the usual 16 it was none. Three neighboring caves with targets were enough to show it.

### For the owner to decide

1. **C1 is always on offer, but almost no mountain can reach it.** README.md says that no proof covers a target's being reachable, and that the scale runs to C1.
   - C1 needs 41,240 cells, and the first mountain has only 38,716 that can dissolve. So its lowest note is D1, and the share can't pass 93%. Of 300 other mountains, 11 had enough.
   - Hollowed to a shell, the first mountain showed "D1 → C1 87%", with no hint that it could never arrive. Should C1 be offered there?
2. **A pinch changes the drips.** Someone on a phone may well try to zoom.
   - With six drips, a pinch on the rock hung a seventh, which took down the summit's.
   - Put one finger on the first mountain's left drip, and another far away in the sky. Lift the first and move the second a little. The drip jumped 239 cells, to the second finger. Should a second finger undo the first's press?
3. **In a light high-contrast theme, three buttons can hardly be seen.** With Chromium's forced colors, the icons for taking down all drips, New mountain and help were black on the near-black bedrock. Does that theme matter?

### What was tried

All but the count of cells used the built site in Chromium, with mouse, touch and key input sent through DevTools, on its software GPU. Nobody listened by ear.

- How the sound starts: by a touch that drags, by two fingers, after a reload, and on arriving from a link.
- Keys after the focused note has gone by, or the focused name has gone in a join. Caps Lock, a key that's held down, and N held down before Enter. None lost the keys or the mountain. Holding T switches tuning on and off, and T's key did nothing in a Cyrillic layout.
- Two fingers, a canceled touch, a long press, both mouse buttons at once, turning a phone, and New mountain while tuning with 18 targets.
- Pictures early, late and on a new mountain, on a phone both ways up, with large text, with forced colors, and with no WebGPU.
- The first mountain was hollowed for over 40 minutes of its own time, to one cave of 36,136 cells. There was no error, memory stayed about level, and the save came back. With that cave, or with 18 targets, at full strength and rate, 99 frames in 100 took under 16 ms of the CPU. Drawing was left out of those times.

## 2027-01-08, at d898e1f

**No bug was found.** Three things are for the owner to decide, below.

### What was tried

All but the last of these used the built site in Chromium, on its software GPU. Nobody listened by ear.

- Two mountains were played for seven minutes each at full strength and rate, with random drips, picks, targets and holds. Every ten seconds, a separate program worked out the caves from the saved rock. Their sizes and openings were right, no rock came back, no held cave changed, and no target was passed or lost. A reload every minute gave the same names.
- The chime was measured in the browser's output: on the touch that starts the sound, on a sealed cave, on picking another, on a miss, on Mute and on leaving tuning.
- Keys in the dialogs and on a slider, a drag that ends over the controls, a seventh drip, touches beside a name, and windows from 1 by 1 to 3,000 pixels long.
- 17 open caves of one size, with one waiting at its target, through a reload. Saves that were empty or cut short, storage that's blocked, Back after leaving the page, and a crash of the GPU's process.
- In tests, eight mountains were played at random for 20 minutes each, and every one of 1,920 saves came back the same. Each of 200 new mountains found a voice within 76 seconds. Two tabs were tried as below.

### For the owner to decide

1. **Two caves on the same note can nearly cancel each other.** README.md says that no proof covers how loud a tone is.
   - Open two caves on the first mountain's west side, of 250 and 210 cells. Hold the first at G4, press Listen, give the second the target G4, and hang a drip in it.
   - Before the second arrived, the level at 392 Hz averaged 0.044. Afterward it averaged anything from 0.019 to 0.082, by chance. In 3 of 11 tries the two together were under half as strong as one had been alone, and they still were 40 seconds later, with dips as low as 0.002.
   - Real bottles can do this too, but someone who tunes a unison may hear the note fade just as it's called in tune. Should a second cave on a note always add to it?
   - A large unison also hides a chime. Over 16 caves on C6 in a gale, one raised the peak only from 0.24 to 0.34.
2. **A glance at an old tab can replace a tuned mountain, with no warning.** This follows README.md's rule that the last tab to save wins.
   - Open the page, and leave that tab after two seconds. In a second tab, hold a note, take down the drips and wait 30 seconds. Show the first tab for half a second, close it, and go back to the second.
   - The second still shows its held note, but saves nothing, since nothing in it has changed. Reloading it ten seconds later gave the first tab's mountain, with no note and no message.
   - The first tab counted as changed only because its drips were running. Should the tab that's in view save again when another has replaced its save?
3. **A save that can't be read is gone for good about four seconds later.** README.md says that it's replaced once the first mountain changes, and the starting drips do that by themselves.
   - With a save cut off halfway, the message came, and 4.5 seconds later the save had been overwritten, though nothing had been touched.
   - README.md also says that a change to the geology could make real saves unreadable. Everyone's mountain would then be lost before that could be mended. Should the unreadable save be kept aside?
