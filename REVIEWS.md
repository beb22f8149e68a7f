# Reviews

## 2027-01-08, at d898e1f

**No bug was found.** Three things are for the owner to decide, below.

### What was tried

All but the last of these used the built site in Chromium, on its software GPU. Nobody listened by ear.

- Two mountains were played for seven minutes each at full strength and rate, with random drips, picks, targets and holds. Every ten seconds, a separate program worked out the caves from the saved rock. Their sizes and openings were right, no rock came back, no held cave changed, and no target was passed or lost. A reload every minute gave the same names.
- The chime was measured in the browser's output: on the touch that starts the sound, on a sealed cave, on picking another, on a miss, on Mute and on leaving tuning.
- Keys in the dialogs and on a slider, a drag that ends over the controls, a seventh drip, touches beside a name, and windows from 1 by 1 to 3,000 pixels long.
- 17 open caves of one size, with one waiting at its target, through a reload. Saves that were empty or cut short, storage that's blocked, Back after leaving the page, and a crash of the GPU's process.
- In tests, eight mountains were played at random for 20 minutes each, and every one of 1,920 saves came back the same. Each of 200 new mountains found a voice within 76 seconds. Two tabs were tried as below.

### For the owner to decide

1. **Two caves on the same note can nearly cancel each other.** README.md says that no proof covers how loud a tone is.
   - Open two caves on the first mountain's west side, of 250 and 210 cells. Hold the first at G4, press Listen, give the second the target G4, and hang a drip in it.
   - Before the second arrived, the level at 392 Hz averaged 0.044. Afterward it averaged anything from 0.019 to 0.082, by chance. In 3 of 11 tries the two together were under half as strong as one had been alone, and they still were 40 seconds later, with dips as low as 0.002.
   - Real bottles can do this too, but someone who tunes a unison may hear the note fade just as it's called in tune. Should a second cave on a note always add to it?
   - A large unison also hides a chime. Over 16 caves on C6 in a gale, one raised the peak only from 0.24 to 0.34.
2. **A glance at an old tab can replace a tuned mountain, with no warning.** This follows README.md's rule that the last tab to save wins.
   - Open the page, and leave that tab after two seconds. In a second tab, hold a note, take down the drips and wait 30 seconds. Show the first tab for half a second, close it, and go back to the second.
   - The second still shows its held note, but saves nothing, since nothing in it has changed. Reloading it ten seconds later gave the first tab's mountain, with no note and no message.
   - The first tab counted as changed only because its drips were running. Should the tab that's in view save again when another has replaced its save?
3. **A save that can't be read is gone for good about four seconds later.** README.md says that it's replaced once the first mountain changes, and the starting drips do that by themselves.
   - With a save cut off halfway, the message came, and 4.5 seconds later the save had been overwritten, though nothing had been touched.
   - README.md also says that a change to the geology could make real saves unreadable. Everyone's mountain would then be lost before that could be mended. Should the unreadable save be kept aside?
