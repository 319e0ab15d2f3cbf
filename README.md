# Every Trial of the Pig

Mirabelle the sow has eaten the feast-day bread, and may be banished from Perrine, who raised her. Her trial is simulated once for every combination of ten weathers, judges, witnesses, advocates and antics, and each of those 100,000 trials is a shard in a rose window. She goes home in the 13,137 gold ones.

It's written in Stet, whose pages are experimental. It has only been tried in Chromium.

    stet run --watch    # serves the page, and prints its address
    stet test           # needs Node 22.15 or later, and Chromium
    stet prove
    stet release        # writes the site to site/dist

## Using it

- **Click a shard,** or scroll, pinch and drag until it becomes a scene with its story beneath. With the window focused, the arrows move it, `+` and `-` zoom on the nearest shard, and Enter opens that one. Escape shows the whole window again.
- **Filter** by any of the five factors, and the other glass dims. Each bar is the share of trials in which she goes home, given the other filters. "Hear a trial" opens a lit one at random, and "Veins of mercy" gives away six of the causes.
- **Ask "What might have saved her?"** under a sad ending, and glide to any of the answers. They keep to the filter.
- **Ask "What if…"** under any story, to change one thing and see what went differently.
- **"Their hearts"** shows why each villager voted as they did, act by act.
- The address names the open trial, so it can be sent to a friend.

Each great petal is a judge, and each of its ten openings a witness. In an opening, antics run along the glass and weathers across it, and the ten shards where two meet are the advocates. Lighter glass means more votes for mercy. The red flowers and the picture at the hub are only ornament.

## Asking what might have saved her

- **Only the rescues that match the filter are listed.** Each is judged by its own five choices, whether or not the open trial matches.
- **With no rescue to list, the nearest mercy is offered.** That's the matching acquittal that takes the fewest changes, and a tie goes to the lowest number. A filter that lights no acquittal has none to offer, and the page says so.
- **A hidden rescue is never denied.** The answer says how many the filter hides. It says that no single change would have saved her, or no other weather, only where that's true of the whole window.
- **The answer follows the filter at once,** and asking never changes the filter. A step that's already chosen still arrives. A vein of mercy also goes back to the whole window, so that closes the story and abandons a step.

## Experimenting on a trial

- **"What if…"** is under every story. It lists each factor's ten choices, marks the trial's own, and gives the votes for mercy with just one of the other 45 in its place. A house marks those that send her home. The filter has no part in it.
- **Steps form a chain,** of any length. A what-if, a rescue and the nearest mercy are each a step, even to a trial that's already in the chain. "Undo" goes back one, and reads "Back to the sad ending" where that step led from a banishment to an acquittal. Going back ignores the filter.
- **A click or tap on the glass does nothing for half a second** after a step or an undo is chosen, and there's no caption meanwhile. It's timed by its release, and isn't the first half of a double click. Drags, the wheel and the keys work throughout.
- **A step or an undo counts when its story opens,** by the glide or by hand after an interruption. Only the one that was chosen last is waited for. Any other story ends the chain, even in passing, and so does a reload. Closing and reopening the same story doesn't.
- **A story is compared with the one before it** in the chain. Each changed choice is marked, and any other act whose event differs, if only in its words, is marked "Went differently". Either mark opens the old act's words. A count that differs also gives the old one, and a line names the votes that were won and lost.
- **"Their hearts"** opens at the vote, and has six moments: dawn, and after each act. Each shows every feeling and vote, how far the act really moved each feeling, and the room's totals and mood.
- **The room's mood** is the greatest of its three totals: hunger, grudge and affection. Ties go to grudge, and then hunger. The mood after the witness can change what comes of the advocate's speech, and the mood after that speech can change what comes of the pig's antic.

## The rules that it keeps

| Rule | Proved | Only tested |
|-|-|-|
| Every combination is tried once, and has one shard. | The numbers 0 to 99,999 match the combinations one to one. The vote that's stored for each is the one that its simulation gives. | The shards fill their openings, and each of the 100,000 is found again by pointing at it. Some 800 shards' colors, from all hundred openings, are read back from the canvas while the whole window shows, on a screen that's fine enough to tell them apart. More are read under a filter, and at two zooms. |
| Verdicts come from the villagers' hunger, grudges and affection. | She goes home just when at least five of the nine feel more affection than hunger and grudge together. At the moment that a villager is fed, soothed or charmed, that can't cost her their vote, and no other stir can win it. A stir moves just the feeling and the group that it's for. | What each weather and speech stirs, by how much, and who is in each group, are tested on examples. A fingerprint of all the votes notices a change to them. |
| Each story matches its simulation. | A story has the five events that the simulation used, in order. They take the jury from dawn to the very state that it voted in, with nothing left out. Each line about who was moved has just the villagers whose feeling changed that way, and no change lacks a line. | All 100,000 stories are checked against lists of names, weathers and moods, and of phrases that need or rule out an earlier one. A group that's spoken of has to be stirred, a mood that has just faded needs a "still", and no act may say what Perrine will do. A clash in words that aren't on those lists would pass. Putting names into words is tested for all 512 groups of villagers. Whether a sentence is a fair reason for its effect is the author's judgment. |
| The verdict and the ending match the vote. | The verdict line gives the true outcome and count. The ending closes sadly up to four votes and happily from five, and has the right count of hands or the right side's villagers. | That the page shows them, for one trial at each count from 0 to 9. The names in the ending, for all 512 ways to vote. |
| Each scene shows its own trial. | Its layers are its trial's weather, cast, antic, votes and verdict, and no other's. | That each of the fifty choices' layers has its own figure. Twelve scenes' robes, ground, sky, votes and Perrine are read back from the canvas. |
| A filter lights the trials that match, and counts them truly. | A trial is allowed just when it matches a pick in each factor that has any, and some trial always does. The count and the figures behind each bar are exact. A share reads 0% or 100% only when it's just that, and "<1%" or ">99%" when it would only round to that. Any other is rounded to the nearest. | That the page shows those figures, the lengths of all fifty bars under one filter, and the dimming. |
| A rescue differs in just one thing, and the window admits it when there's none. | The rescues are exactly the trials that differ in one thing and send her home, so there are none only when no single change helps. | That none is listed twice, for every banishment. That the page lists them, glides to them, and shows the admission: for five rescues, one, and none with mercy two or three changes away. |
| What's on offer matches the filter, and no matching rescue is left out. | The lit rescues are exactly those that the filter allows, in their usual order, and with no filter that's all of them. The hidden ones are exactly the rest. The "nearest mercy" is the allowed acquittal that takes the fewest changes, with ties going to the lowest number, and there's none only when no acquittal is allowed. | What the usual order is, against a slow model. That the page offers those for the filter as it is now, leaves the filter alone, and words its answer truly when some, all or none are hidden. That a step arrives though it's filtered out on the way. That it all works by keyboard on four screens, and the filter stays still as the answer changes. |
| A story belongs to the scene above it. | A glide to anywhere else closes the story. It opens its own on arrival, with the camera worked out for the canvas's size at that moment. A resize keeps the open story and frames it afresh. During a gesture or a glide, every move checks that the scene is still on the canvas, and no story stays open that fails the check. When a gesture is settled, the scene's middle is clear of the room that's kept for its story, or a glide sets off to center it. Zooming near enough by a key always opens a story, and so does a gesture that's aimed at a shard whose scene is in sight. | The geometry behind those checks and cameras: all 100,000 scenes are framed on four screens, and generated gestures interrupt a chain of steps. That the page passes on each resize and gesture, and finishes each glide. That two of the longest stories fit beneath their whole scenes, at eleven widths, when they have no comparison. That a what-if can be tried and undone by keyboard on four screens, with the scene showing. That a phone scrolls to the story, for four ways of reaching it. That a click opens the trial in the caption. |
| A what-if differs in just one thing, and its votes are those found on arrival. | Each factor has its ten choices in order. One is the trial itself, and the others differ from it in just that factor. Each has the votes and the verdict of its own simulation. | That the page lists them in the filters' order, marks those that send her home, and glides to the one that's chosen, with or without a filter. |
| Going back leads to where the reader came from. | When the chosen step's story opens, the chain grows by the story that was left. When an undo's opens, it shrinks by one. The same story changes nothing, any other ends the chain, and nothing else touches it. A step and its undo leave the chain as it was. The button's words are "Back to the sad ending" just for a step from a banishment to an acquittal. | That the buttons are drawn, ask for the right step and go there, after a resize, a filter, a hidden tab, a canceled touch or a key has interrupted a glide. That a reload ends the chain. That a click on the glass is ignored for half a second after a step or an undo, and counts after that. A chain through all 100,000 trials is undone, though not on the page. |
| A comparison is true and complete. | A story has one just when it has a way back, and it's with that trial. An act is marked as changed just when its choice differs, and otherwise as going differently just when its event does. The old words and counts are the earlier story's, and a count is given just when it differs. The villagers who are won and lost are exactly those whose final votes differ, and no verdict turns with nobody named. | That the page shows those marks, words, counts and names, for six steps and after undoing. |
| The hearts and mood at each moment are those that the simulation used. | The six moments are dawn and the jury as each act left it, and the last is the one that voted. Each change is measured from the moment before. A total is the sum of the nine, and the mood is the greatest, with its rule for ties. The moods before the speech and the antic are the ones that chose those events. | That the sheet shows them, at some moments of four trials. |

The proofs cover calls that return, and don't rule out a panic. That a share has no more acquittals than trials is checked at run time. The camera's arithmetic, the views and everything that's painted are only tested.

The brief leaves these open, and they were decided so:
- A judge has no vote, and sways the villagers like anything else. A villager who's evenly torn votes to banish.
- Nothing in a trial is random. The votes are worked out when the page is built, and a trial is held again whenever it's drawn or told.
- Where no single change helps, the page says so, and then offers the nearest acquittal with the number of changes that it takes.
- The open trial stays lit, even if the filter leaves it out.
- A click within twelve pixels of lit glass opens that, and the caption names it too. A click on the stone opens the nearest shard, but the wheel and a pinch go just where they're aimed.
- A story takes at most half of a wide screen's height, and scrolls if it needs more.
- A gesture may push a scene under its own story, and it slides back out afterward. The arrow keys leave it where it is, so that slow presses can reach the next scene.
- A click on the glass counts even during a glide, apart from the half second after a step or an undo is chosen.

## The code

It's all in site/src. The first three folders have no vars or views.

| | |
|-|-|
| court/ | The simulation, the stories, the rescues and what-ifs, the chain of steps (trail.stet), the comparisons, the moments and the filters. Every event's words and effects are in acts/, and continuity.tests lists what each may follow. |
| rose/ | The tracery, the cutting of the glass, and the camera. outlook.stet keeps the camera and the open story together. |
| art/ | The figures and the scenes, as lists of pieces of glass. |
| paint/ | Putting those on the canvas. |
| visit.stet | The page's state. The files beside it are the views. |

It uses Stet's look, tabs, dialog, icons, extra/gestures and extra/zoomable's buttons. It leaves these parts:
- `Zoomable` itself scales one finished picture, while this canvas is repainted in more detail as it's magnified 800 times.
- widgets/tooltips belong to elements, and a shard isn't one.
- extra/data_table and the combobox's `MultiSelect` would sort or hide the filters, which are ten toggles in the order of the glass, with bars to compare at a glance. The what-ifs are five such lists, whose rows have nothing to do with one another.
- extra/undo forgets its oldest steps and undoes at once, while a chain has any length and an undo counts on arrival.
- extra/diff_view marks the words that were edited, but an act that goes differently is usually another sentence altogether.
- A popover or a hover card for an act's old words could cover the scene or the new words, so they unfold in place.
- widgets/shortcuts isn't needed, since extra/gestures handles all the keys but Enter and Escape.
