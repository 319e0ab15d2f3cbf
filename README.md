# Every Trial of the Pig

Mirabelle the sow has eaten the feast-day bread, and may be banished from Perrine, who raised her. Her trial is simulated once for every combination of ten weathers, judges, witnesses, advocates and antics, and each of those 100,000 trials is a shard in a rose window. She goes home in the 13,137 gold ones.

It's written in Stet, whose pages are experimental. It has only been tried in Chromium.

    stet run --watch     # serves the page, and prints its address
    stet test            # needs Node 22.15 or later, and Chromium
    stet test --scripts  # also restarts Chromium's graphics, and forces its colors
    stet prove
    stet release         # writes the site to site/dist

## Using it

- **Click a shard,** or scroll, pinch and drag until it becomes a scene with its story beneath. With the window focused, the arrows move it, `+` and `-` zoom on the nearest shard, and Enter opens that one. Escape shows the whole window again.
- **Filter** by any of the five factors, and the other glass dims. Each bar is the share of trials in which she goes home, given the other filters. "Hear a trial" opens a lit one at random, and "Veins of mercy" gives away six of the causes.
- **Ask "What might have saved her?"** under a sad ending, and glide to any of the answers. They keep to the filter.
- **Ask "What if…"** under any story, to change one thing and see what went differently.
- **"Their hearts"** shows why each villager voted as they did, act by act.
- The address names the open trial, so it can be sent to a friend.

Each great petal is a judge, and each of its ten openings a witness. In an opening, antics run along the glass and weathers across it, and the ten shards where two meet are the advocates. Lighter glass means more votes for mercy. The red flowers and the picture at the hub are only ornament.

## Asking what might have saved her

- **Only the rescues that match the filter are listed.** Each is judged by its own five choices, whether or not the open trial matches.
- **With no rescue to list, the nearest mercy is offered.** That's the matching acquittal that takes the fewest changes, and a tie goes to the lowest number. A filter that lights no acquittal has none to offer, and the page says so.
- **A hidden rescue is never denied.** The answer says how many the filter hides. It says that no single change would have saved her, or no other weather, only where that's true of the whole window.
- **The answer follows the filter at once,** and asking never changes the filter. A step that's already chosen still arrives. A vein of mercy also goes back to the whole window, so that closes the story and abandons a step.

## Experimenting on a trial

- **"What if…"** is under every story. It lists each factor's ten choices, marks the trial's own, and gives the votes for mercy with just one of the other 45 in its place. A house marks those that send her home. The filter has no part in it.
- **Steps form a chain,** of any length. A what-if, a rescue and the nearest mercy are each a step, even to a trial that's already in the chain. "Undo" goes back one, and reads "Back to the sad ending" where that step led from a banishment to an acquittal. Going back ignores the filter.
- **A step or an undo counts when its story opens,** by the glide or by hand after an interruption. Only the one that was chosen last is waited for. Any other story ends the chain, even in passing, and so does a reload. Closing and reopening the same story doesn't.
- **A story is compared with the one before it** in the chain. Each changed choice is marked, and any other act whose event differs, if only in its words, is marked "Went differently". Either mark opens the old act's words. A count that differs also gives the old one, and a line names the votes that were won and lost.
- **"Their hearts"** opens at the vote, and has six moments: dawn, and after each act. Each shows every feeling and vote, how far the act really moved each feeling, and the room's totals and mood.
- **The room's mood** is the greatest of its three totals: hunger, grudge and affection. Ties go to grudge, and then hunger. The mood after the witness can change what comes of the advocate's speech, and the mood after that speech can change what comes of the pig's antic.

## Keeping the reader's place, and keeping it in sight

- **The finger that's left from a pinch moves the glass, but opens no story,** however far it goes. The open story stays until its scene leaves the canvas. A drag that begins with one finger opens whichever scene it centers.
- **A click or tap on the glass does nothing for half a second** after a step or an undo is chosen, or a button or a click outside closes a story or a sheet. Besides the × and "Close", that can be "Show all", "Zoom out", "Hear a trial" or a vein, but not Escape. There's no caption meanwhile. The click is timed by its release, and isn't the first half of a double click. Drags, the wheel and the keys work throughout.
- **A scroll that's only sideways does nothing.** One that also goes up or down zooms.
- **After the browser restarts its graphics,** the glass and the scenes come back by themselves. The view, the story, the chain and the filter stay as they were.
- **With forced colors,** as in high contrast, the words, bars and buttons take the reader's colors, and the glass keeps its own. A hand is filled for mercy, and hollow for banishment.

These are limits:
- A vein of mercy shows the whole window, and abandons a step.
- A zoom during a glide goes to the nearest shard, which may not be the one that was chosen.
- A reload during a glide may lose the trial.
- A third quick click on the glass counts as a new one.
- On a phone, the filters stand in the story's place during a glide, and can be tapped after the half second.
- While two fingers are down, any spread between them zooms in, and opens the shard that it's aimed at.

## The rules that it keeps

The proofs are about the functions that work out each answer. These gaps apply to every rule:
- **What the page shows is only tested,** on examples. That covers the buttons and what they do, the choices' names, the camera's arithmetic and everything that's painted.
- **The proofs take the simulation as given.** They say that everything else agrees with it. Which event happens in each act, and how far it moves which villagers, are tested on examples. Another test notices if the votes change.
- **The proofs don't rule out a panic,** or a call that never ends.

| Rule | Proved | Only tested |
|-|-|-|
| Every combination is tried once, and has one shard. | Each combination has one number from 0 to 99,999, and its stored vote is the one that its simulation gives. | That pointing at each of the 100,000 shards finds it. The colors of some 800. |
| Verdicts come from the villagers' hunger, grudges and affection. | She goes home just when at least five of the nine feel more affection than hunger and grudge together. Feeding, soothing or charming a villager can't lose their vote at that moment, and nothing else can win it. Each effect moves only the feeling and the villagers that it's for. | That an event has all of its effects, and who belongs to each group, such as the devout. |
| Each story matches its simulation. | A story has the five events that the simulation used, in order, from dawn to the vote. The lines under each act report every feeling that rose or fell, and in just whom. | That the sentences fit their effects and one another. All 100,000 stories are checked against lists of names, weathers, moods and phrases, so a clash in other words would pass. Whether a sentence is a fair reason for its effect is the author's judgment. |
| The verdict and the ending match the vote. | The verdict gives the true outcome and count. The ending is sad up to four votes and happy from five, and any villagers that it lists are the right side's. | How a list of names is put into words, for all 512 groups. |
| Each scene shows its own trial. | A scene is made from its own trial's weather, cast, antic, votes and verdict. | That each of the fifty choices has its own figure. The colors of twelve scenes. |
| A filter lights the trials that match, and counts them truly. | A trial matches just when it has one of the picks for every factor that has any. Some trial always matches. The count and the figures behind each bar are exact. A share is rounded to the nearest percent, but reads "<1%" or ">99%" rather than a false 0% or 100%. | The dimming, and the bars' lengths. That a share is never over 100% is checked on every call. |
| A rescue differs in just one thing, and the window admits it when there's none. | The rescues are exactly the trials that differ in one thing and send her home. So there are none only when no single change helps. | That none is listed twice, for every banishment. The words of the admission. |
| What's on offer matches the filter, and no matching rescue is left out. | The listed rescues are exactly those that match, and the hidden ones are the rest. A filter never reorders them, and with no filter none is hidden. The nearest mercy is the matching acquittal that takes the fewest changes, with ties going to the lowest number. There's none only when no acquittal matches. | The rescues' order. That the answer follows the filter, leaves it alone, and is worded truly. That a step still arrives if it's filtered out on the way. That it works by keyboard on four screens. |
| A story belongs to the scene above it. | A glide to anywhere else closes the story, and a glide to a trial opens that trial's. A resize keeps the open story. No story stays open once a gesture or a glide has moved its scene off the canvas. If a gesture ends with the scene's middle under the story, a glide sets off to bring it out. Zooming near enough by a key always opens a story. Zooming in by the wheel or a pinch opens the shard that's aimed at, once its scene is near enough and in sight, and never another. | Where each scene is, and whether it's on the canvas, which the proofs rely on. That a resize centers the scene again. That zooming out a little keeps the story. That long stories fit, that a phone scrolls to the story, and that a click opens the trial in the caption. |
| A what-if differs in just one thing, and its votes are those found on arrival. | Each factor lists its ten choices in order. One is the trial itself, and the others differ from it in just that factor. Each has the votes and the verdict of its own simulation. | That choosing one glides to it, with or without a filter. |
| Going back leads to where the reader came from. | A step adds the story that was left to the chain, and an undo takes it off again. Each counts when its story opens. Reopening the same story changes nothing, and opening any other ends the chain. The button reads "Back to the sad ending" just after a step from a banishment to an acquittal. | That the chain outlasts an interrupted glide. That a reload ends it. |
| A comparison is true and complete. | A story is compared with the one that going back leads to, and with no other. An act is marked as changed just when its choice differs, and otherwise as going differently just when its event does. The old words and counts are the earlier story's. The votes won and lost are exactly those that differ. | That the page shows it, for six steps and after undoing. |
| The hearts and mood at each moment are those that the simulation used. | The six moments are dawn and the end of each act, and the last has the hearts that voted. Each change is measured from the moment before. The totals and the mood are right, and the moods before the speech and the antic are the ones that decided them. | That the page shows them, for four trials. |
| Letting go of a pinch, scrolling only sideways or double-clicking a closing button never opens another story or ends the chain. | The move that a pinch's last finger makes opens no story and leaves the chain alone. It keeps the open story just while that scene is on the canvas. | That the page knows that finger from a drag. That a sideways scroll does nothing. That a click on the glass is ignored for half a second after a step, an undo or a click that closes. |
| Whenever the browser can draw, the window comes to show its glass, and an open story its own scene. | Nothing. | That the page has the same pixels after a restart of Chromium's graphics as without one, in thirteen views. |
| The page can be read with forced colors. | Nothing. | The contrast of the words and shapes on seven screens, in Chromium's own light and dark colors. |

**Nothing proves that a story changes only when the reader means it to.** A drag or an arrow key opens whichever scene is centered above the story, even if the open one is still in view, and that ends the chain.

The brief leaves these open, and they were decided so:
- A judge has no vote, and sways the villagers like anything else. A villager who's evenly torn votes to banish.
- Nothing in a trial is random. The votes are worked out when the page is built, and a trial is held again whenever it's drawn or told.
- Where no single change helps, the page says so, and then offers the nearest acquittal with the number of changes that it takes.
- The open trial stays lit, even if the filter leaves it out.
- A click within twelve pixels of lit glass opens that, and the caption names it too. A click on the stone opens the nearest shard, but the wheel and a pinch go just where they're aimed.
- A story takes at most half of a wide screen's height, and scrolls if it needs more.
- A gesture may push a scene under its own story, and it slides back out afterward. The arrow keys leave it where it is, so that slow presses can reach the next scene.
- A click on the glass counts even during a glide, apart from the half second after a step, an undo or a click that closes.

## The code

It's all in site/src, apart from the scripts in test/, which drive Chromium for what a page test can't do. The first three folders have no vars or views.

| | |
|-|-|
| court/ | The simulation, the stories, the rescues and what-ifs, the chain of steps (chain.stet), the comparisons, the moments and the filters. Every event's words and effects are in acts/, and wording.tests lists what each may follow. |
| rose/ | The tracery, the cutting of the glass, and the camera. outlook.stet keeps the camera and the open story together. |
| art/ | The figures and the scenes, as lists of pieces of glass. |
| paint/ | Putting those on the canvas. |
| visit.stet | The page's state. The files beside it are the views. |

It uses Stet's look, tabs, dialog, icons, extra/gestures and extra/zoomable's buttons. It leaves these parts:
- `Zoomable` itself scales one finished picture, while this canvas is repainted in more detail as it's magnified 800 times.
- widgets/tooltips belong to elements, and a shard isn't one.
- extra/data_table and the combobox's `MultiSelect` would sort or hide the filters, which are ten toggles in the order of the glass, with bars to compare at a glance. The what-ifs are five such lists, whose rows have nothing to do with one another.
- extra/undo forgets its oldest steps and undoes at once, while a chain has any length and an undo counts on arrival.
- extra/diff_view marks the words that were edited, but an act that goes differently is usually another sentence altogether.
- A popover or a hover card for an act's old words could cover the scene or the new words, so they unfold in place.
- widgets/shortcuts isn't needed, since extra/gestures handles all the keys but Enter and Escape.
