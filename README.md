# Every Trial of the Pig

Mirabelle the sow has eaten the feast-day bread, and may be banished from Perrine, who raised her. This page holds her trial 100,000 times, and shows each one as a shard in a rose window. She goes home in the 13,137 gold ones. You can read any trial's story, and look for the causes of mercy.

## Running it

The page is written in Stet, whose pages are experimental, and it has only been tried in Chromium. You need Node 22.15 or later, and the tests need Chromium.

    stet run --watch     # serves the page, and follows your edits
    stet test            # runs the tests
    stet test --scripts  # also restarts Chromium's graphics, and forces its colors
    stet prove           # proves the claims
    stet release         # writes the site to site/dist

## A first visit

1. Run `stet run`, and open <http://127.0.0.1:8080/?trial=93002>. The story beneath the scene says "She is banished, 8 votes to 1". It was a sunny day, and she bolted.
2. Press **What might have saved her?** The page answers, "Any one of these 5 changes would have sent her home."
3. Press **Fog**. The window glides to trial 93022, which says "She goes home, 8 votes to 1". This time she bolts into the fog, and comes trotting back when Perrine sobs.
4. Press **Back to the sad ending**, and you're in 93002 again.

## The rules, and what's proved of them

The rules that are marked **Proved** hold for every input. All the others are at most tested. The proofs have three gaps:

- They're about the functions that work out each answer. The buttons, the choices' names, the camera's arithmetic and all that the page shows or paints are only tested, on examples.
- They take the simulation as given. Which event happens in each act, and how far it moves whom, are tested on examples, and another test notices if the votes change.
- They don't rule out a panic, or a call that never ends.

### The trials

A trial has five factors, each with ten choices: the weather, the judge, the witness, the advocate and the pig's antic. Each factor has one act, which stirs the hunger, grudge and affection of nine villagers. A judge sways them like anything else, and has no vote. Nothing in a trial is random.

**Proved:**
- Every combination has one number from 0 to 99,999, and its stored vote is the one that its simulation gives.
- She goes home just when at least five villagers feel more affection than hunger and grudge together. One who's evenly torn votes to banish.
- Each effect moves only the feeling and the villagers that it's for. Feeding, soothing or charming a villager can't lose their vote at that moment, and nothing else can win it.
- The room's mood is the greatest of its three totals. A tie goes to grudge, and then to hunger.

**Only tested:** An event has all of its effects, and each group, such as the devout, has the right members. The mood after the witness can change what comes of the advocate's speech, and the mood after that can change what comes of the antic.

### The window

Each great petal is a judge, and each of its ten openings is a witness. In an opening, antics run along the glass and weathers across it, and the ten shards where two meet are the advocates. Lighter glass means more votes for mercy. The red flowers and the picture at the hub are only ornament.

**Proved:**
- A shard's scene is made from its own trial's weather, cast, antic, votes and verdict.

**Only tested:** Pointing at each of the 100,000 shards finds it, and each of the fifty choices has its own figure. The tests read back the colors of some 800 shards and twelve scenes.

### The stories

The address names the open trial, so you can send it to a friend. "Their hearts" shows the villagers' feelings and votes, with the room's totals and mood, and it opens at the vote.

**Proved:**
- A story has the five events that the simulation used, in order. The lines under each act report every feeling that rose or fell, and in just whom.
- The verdict gives the true outcome and count. The ending is sad for a banishment and happy otherwise, and any villagers that it lists are the right side's.
- The hearts have six moments, which are dawn and the end of each act, and the last has the hearts that voted. Each says how far a feeling really moved since the moment before. The totals are right, and the moods before the speech and the antic are the ones that decided them.

**Only tested:** The sentences fit their effects and one another. All the stories are checked against lists of names, weathers, moods and phrases, so a clash in other words would pass. Whether a sentence is a fair reason for its effect is the author's judgment. Lists of names are checked for all 512 groups, and the hearts are read from the page for four trials.

### The filter

Pick choices of any factor, and the other glass dims, apart from the open trial. Each choice's bar is the share of trials in which she goes home, given the other factors' picks. "Hear a trial" opens a lit one at random, and "Veins of mercy" gives away six of the causes.

**Proved:**
- A trial matches just when it has one of the picks for every factor that has any. Some trial always matches.
- The count and the figures behind each bar are exact. A share is rounded to the nearest percent, but reads "<1%" or ">99%" rather than a false 0% or 100%.

**Only tested:** The right glass dims, and the bars have the right lengths. That a share is never over 100% is checked on every call.

### Rescues and what-ifs

"What might have saved her?" is under every sad ending, and lists the rescues. With none to list, it says so, and offers the nearest mercy with the number of changes that it takes. "What if…" is under every story, and ignores the filter. It marks the trial's own choices, and puts a house by each change that sends her home.

**Proved:**
- The rescues are exactly the trials that differ in one thing and send her home.
- Those that match the filter by their own five choices are listed, whether or not the open trial matches, and the rest are hidden. A filter never reorders them, and with no filter none is hidden.
- The nearest mercy is the matching acquittal that takes the fewest changes, and a tie goes to the lowest number. There's none only when no acquittal matches.
- The what-ifs have each factor's ten choices in order. One is the trial itself, the others differ in just that factor, and each has the votes and the verdict of its own simulation.

**Only tested:** The rescues are in order, and no banishment lists one twice. The answer follows the filter at once, and never changes it. It says how many rescues are hidden, and says so if no acquittal is lit. It says that no single change would have saved her, or no other weather, only where that's true of the whole window. Both lists work by keyboard on four sizes of screen.

### Steps and the way back

Choosing a rescue, a what-if or the nearest mercy is a step, even if it returns to an earlier trial. Steps form a chain of any length, and "Undo" goes back one.

**Proved:**
- A step adds the story that was left to the chain, and an undo takes it off again. Each counts when its story opens, and only the one that was chosen last is waited for.
- Closing and reopening the same story changes nothing. Opening any other ends the chain, even in passing.
- The button reads "Back to the sad ending" just after a step from a banishment to an acquittal.
- A story is compared with the one that going back leads to, and with no other. An act is marked as changed just when its choice differs, and otherwise as "Went differently" just when its event does, if only in its words.
- The old words and counts are the earlier story's, and an old count is given just where it differs. The votes won and lost are exactly those that differ.

**Only tested:** A step glides to its trial, even if that's filtered out on the way, and going back ignores the filter. The chain outlasts an interrupted glide, which can be finished by hand. A reload ends the chain. Either mark opens the act's old words, and comparisons are read from the page for six steps and after undoing.

### Moving about

Click a shard, or scroll, pinch and drag until it becomes a scene. A click counts even during a glide. It opens lit glass within twelve pixels, or the nearest shard if it's on the stone, while the wheel and a pinch go just where they're aimed. With the window focused, the arrows move it, `+` and `-` zoom on the nearest shard, and Enter opens that one. Escape shows the whole window.

**Proved:**
- A glide to a trial opens its story, and a glide to anywhere else closes the open one. A resize keeps it.
- No story stays open once a gesture or a glide has moved its scene off the canvas.
- Zooming near enough by a key always opens a story. Zooming in by the wheel or a pinch opens the shard that's aimed at, once its scene is near enough and in sight, and never another.
- The finger that's left from a pinch moves the glass, but opens no story and leaves the chain alone, however far it goes. The open story stays just while its scene is on the canvas.
- If a gesture ends with the scene's middle under the story, a glide sets off to bring it out.

**Only tested:** The proofs rely on the page to tell the gestures apart, and to know where each scene is and whether it's on the canvas. A click opens the trial that the caption names. A resize centers the scene again, and zooming out a little keeps the story. The arrow keys leave a scene under its story, so that slow presses can reach the next one. A scroll that's only sideways does nothing, and one that also goes up or down zooms.

### The half second

All of this is only tested. A click or tap on the glass does nothing for half a second after a step or an undo is chosen, or after a button or a click outside closes a story or a sheet. Besides the × and "Close", that button can be "Show all", "Zoom out", "Hear a trial" or a vein, and it may be pressed by a key. Escape starts no half second.

There's no caption meanwhile, but drags, the wheel and the keys work. A click is timed by its release, and one that's ignored isn't the first half of a double click.

### Screens and browsers

All of this is only tested too. A story takes at most half of a wide screen's height, and scrolls if it needs more. The longest ones fit a tall screen, and a phone scrolls to the story.

After the browser restarts its graphics, the glass and the scenes come back by themselves, and the view, the story, the chain and the filter stay as they were. A script compares the pixels of thirteen views.

With forced colors, as in high contrast, the words, bars and buttons take the reader's colors, and the glass keeps its own. A hand is filled for mercy, and hollow for banishment. A script checks the contrast of seven screens, in Chromium's own light and dark colors.

## Limits

Nothing proves that a story changes only when the reader means it to. These can still cost you your place:

- A drag that begins with one finger, or an arrow key, opens whichever scene it centers, even if the open one is still in view.
- While two fingers are down, any spread between them zooms in. So a closing pinch that rebounds can open another story.
- A vein of mercy shows the whole window, which closes the story and abandons a step.
- A zoom during a glide goes to the nearest shard, which may not be the one that was chosen.
- A reload during a glide may lose the trial.
- A third quick click on the glass counts as a new one.
- On a phone, the filters stand in the story's place during a glide, and can be tapped after the half second.

## The code

The page is in site/src, with its tests beside it. The scripts in test/ drive Chromium for what a page test can't do. The first three folders have no vars or views.

- **court/** has the simulation, the stories, the filter, the rescues and the chain. The votes are worked out when the page is built, and a trial is held again whenever it's drawn or told. Every event's words and effects are in acts/, and wording.tests lists what each may follow.
- **rose/** has the tracery, the cutting of the glass, the camera and the gestures. outlook.stet keeps the camera and the open story together.
- **art/** has the figures and the scenes, as lists of pieces of glass.
- **paint/** puts those on the canvas.
- **stage/** measures the canvas, keeps it painted, reads its input and shows the caption.
- **visit.stet** has the page's state, and **half_second.stet** says what starts the half second and what it stops. Most of the files beside them are views.

The page uses Stet's look, tabs, dialog, icons, extra/gestures and extra/zoomable's buttons. It leaves these parts:

- `Zoomable` itself scales one finished picture, while this canvas is repainted in more detail as it's magnified 800 times.
- widgets/tooltips belong to elements, and a shard isn't one.
- extra/data_table and `MultiSelect` would sort or hide the filters and what-ifs, which are short lists in the order of the glass, to be compared at a glance.
- extra/undo forgets its oldest steps, and doesn't wait for an arrival.
- extra/diff_view marks edited words, but an act that goes differently is usually another sentence altogether.
- A popover or a hover card could cover the scene or the new words, so an act's old words unfold in place.
- widgets/shortcuts isn't needed, since extra/gestures handles all the keys but Enter and Escape.
