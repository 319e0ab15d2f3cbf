# Reviews

## 2027-01-08, of 433abfb

Two bugs were found. In both, stray input opens another trial's story and loses the chain of steps. No vote, story, count, rescue or nearest mercy was found to be wrong.

### What was tried

The built site was driven in Chromium, in real time, by mouse, touch and keyboard.

- **The proved rules, on the page.** A separate simulation of the acts also gives 13,137 acquittals. The page agreed with it in 1,353 checks along random chains of steps under random filters: stories, hearts, comparisons, counts, what-ifs, rescues, hidden rescues and nearest mercies.
- **Every event's words** were read for clashes that the tests' lists would miss.
- **Doing things twice:** double clicks and taps on steps, undos and the closing buttons, with and without reduced motion. On a phone, a second tap within half a second of a step does nothing.
- **Interruptions:** 200 random drags, clicks, keys, turns of the wheel, picks, steps and resizes. Nothing panicked, and the address named the open story at each pause.
- **Edges:** thirteen odd addresses, and eleven screens from 320x568 to 2560x1440, with nothing spilling sideways. With 45 picks and the answer showing, a pick takes 0.4 seconds.

### Bugs

Both start at 1440x900 from this chain: open `/?trial=93002`, ask "What might have saved her?", choose Fog, and wait for 93022 with its "Back to the sad ending".

**1. A double click on a closing button opens a stranger's story and ends the chain.**
- *Input:* double-click the story's × ("Back to the whole window"). Gaps of 0.08, 0.15 and 0.3 seconds all do it.
- *Right answer:* the whole window shows, and reopening 93022 still has its way back, as README.md promises of closing a story. The ticket's half second names only steps and undos, but this is the harm that it describes: a second click that "can open a stranger's story and end the chain".
- *What it did:* it opened 93020, with no way back, and never showed the whole window.
- *Also:* at 1024x768 and 1366x680, a double click on "Close" in "Their hearts" replaces 93022 with 93021, and ends the chain. At 1440x900, from the whole window, one on "Close" in "Meet the jury" opens 18697.

**2. A sideways scroll moves nothing, but changes or closes the story.** A trackpad or a tilting wheel sends these.
- *Input:* with the pointer at (500, 400) in the browser's window, scroll out three notches (`deltaY` 100 each). 93022 is still open and in full view. Then scroll one pixel sideways (`deltaX` 1, `deltaY` 0).
- *Right answer:* 93022 stays open, with its way back. The view hasn't changed and nothing was chosen, and README.md says that the wheel goes just where it's aimed.
- *What it did:* the story became 93021, and the chain was lost. With the pointer at (1300, 200) instead, the story closed.
- *Also:* from the whole window, scroll in at (1000, 300) until 11964 opens under the pointer. One pixel sideways swaps it for 11963, which isn't under the pointer.

### For the owner to decide

README.md allows or implies each of these, but they could hurt a visitor.

- **A vein of mercy abandons a step.** In 93002, choose Fog, and press "The runaway" during the glide. The whole window shows, and 93022 never opens, though that vein lights it. A vein also closes an answer that's showing. The ticket says that when the filter changes, the answer follows and a chosen step still arrives. Should that hold for veins?
- **On a phone, the filters take the story's place for the whole glide.** At 390x800, tap 93002's Fog, and tap the same spot 0.53 seconds later. That filters for Thunder. 93022 then scrolls the filters out of sight, and later rescues keep to thunder.
- **A reload during a glide loses the trial as well as the chain.** The address is empty from 0.3 seconds into a step until its story has opened, so the page comes back as the whole window.
- **A triple click on a shard opens another.** At 1440x900, one click at (1000, 300) opens 11964, and three quick ones open 14924.

## 2027-01-08, a second review, of 24a8e72

Two more bugs were found. The code hasn't changed since the review above, so its two still stand.

### What was tried

The built site was driven in Chromium, in the places that the first review didn't look. Touches were simulated, and no real phone or graphics card was used. The votes and counts weren't worked out again.

- **Fingers and buttons:** pinches whose fingers lift one at a time, a drag that's released off the canvas, two mouse buttons at once, and a held Enter.
- **What the browser does to a page:** restarting its graphics, leaving and coming Back, turning a phone, a processor 20 times slower, larger type and forced colors. Back keeps the chain and the filter, and the half second holds on the slow processor.
- **The sheets and the focus:** Escape closes only the sheet, and a story that arrives doesn't take the focus from a sheet or a filter.
- **A long visit:** 300 what-ifs were all undone in the right order. Memory stayed level through the undos, and then through 40 picks and resizes.

### Bugs

**1. A pinch opens the shard that it's aimed at, and letting go swaps it for another.** It takes only that one finger lifts first, and the other moves a pixel before it follows.
- *Input:* at 390x800 with touch, open `/`. Four times, put two fingers 50 pixels apart, level, on either side of (110, 400), and spread them to 170. 73131 opens between them. After the last spread, lift the right finger, move the left one 1 pixel right, and lift it 0.03 seconds later.
- *Right answer:* 73131 stays open, as it does if both fingers lift at once. README.md says that a pinch goes just where it's aimed, and that zooming in opens that shard "and never another". It warns of a drag, but a pixel of slip while letting go isn't one that anybody means.
- *What it did:* the story became 73128. The same happened at all seven places tried, such as 43773 becoming 43769 at (280, 420).
- *It also ends a chain:* open `/?trial=93002`, ask "What might have saved her?" and choose Fog. In 93022, close two fingers from 160 pixels to 60 about (290, 340), and let go in the same way. The story becomes 93024, with no way back, though 93022 is still in view.

**2. After the browser restarts its graphics, the window goes blank, and its scenes don't come back.** Browsers do this when a graphics driver resets, and may when a phone is short of memory.
- *Input:* start Chromium with an accelerated canvas (`--enable-gpu --use-gl=angle --use-angle=swiftshader --enable-unsafe-swiftshader --ignore-gpu-blocklist --enable-gpu-rasterization`). At 1024x768, with reduced motion, open `/?trial=93002` and let the painting finish. Send the DevTools command `Browser.crashGpuProcess`. The canvas gets `contextlost`, and then `contextrestored`.
- *Right answer:* the window is painted again once the browser has restored the canvas. SPEC.md has every trial as a shard, and a scene above each story.
- *What it did:* the canvas was still empty 15 seconds later, with no message. The rescue Fog then opened 93022's story under plain gold glass, with no scene. "Show all" showed 98 of the 100 openings black. Filtering for Rain brought the glass back, but "Hear a trial" still had no scene. A reload mends it, which ends the chain and clears the filter.

### For the owner to decide

- **"Zoom in" during a step's glide opens a stranger's story.** At 1440x900, choose 93002's Fog, and press the + button 0.7 seconds later. It opens a shard that the glide was passing, such as 93007, with no way back. README.md says that a zoom goes to the nearest shard. Should it go to the chosen one while a step is on its way?
- **With forced colors, as in Windows' high contrast, the story has no background.** At 1440x900 its words and buttons lie over the glass. The nine hands under each act all look alike, and the filters' bars vanish. The numbers can still be read.
