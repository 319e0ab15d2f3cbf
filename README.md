# Every Trial of the Pig

Mirabelle the sow has eaten the feast-day bread, and may be banished from Perrine, who raised her. Her trial is simulated once for every combination of ten weathers, judges, witnesses, advocates and antics, and each of those 100,000 trials is a shard in a rose window. She goes home in the 13,137 gold ones.

It's written in Stet, whose pages are experimental. It has only been tried in Chromium.

    stet run --watch    # serves the page, and prints its address
    stet test           # needs Node 22.15 or later, and Chromium
    stet prove
    stet release        # writes the site to site/dist

## Using it

- **Click a shard,** or scroll, pinch and drag until it becomes a scene with its story beneath. With the window focused, the arrows, `+` and `-` move it, and Enter opens a trial. Escape shows the whole window again.
- **Filter** by any of the five factors, and the other glass dims. Each bar is the share of trials in which she goes home, given the other filters. "Hear a trial" opens a lit one at random, and "Veins of mercy" gives away six of the causes.
- **Ask "What might have saved her?"** under a sad ending, and glide to any of the answers.
- **"Their hearts"** shows why each villager voted as they did.
- The address names the open trial, so it can be sent to a friend.

Each great petal is a judge, and each of its ten openings a witness. In an opening, antics run along the glass and weathers across it, and the ten shards where two meet are the advocates. Lighter glass means more votes for mercy. The red flowers and the picture at the hub are only ornament.

## The rules that it keeps

| Rule | Proved | Only tested |
|-|-|-|
| Every combination is tried once, and has one shard. | The numbers 0 to 99,999 match the combinations one to one. The vote that's stored for each is the one that its simulation gives. | The shards fill their openings, and each of the 100,000 is found again by pointing at it. A few shards' colors are read back from the canvas. |
| Verdicts come from the villagers' hunger, grudges and affection. | She goes home just when at least five of the nine feel more affection than hunger and grudge together. At the moment that a villager is fed, soothed or charmed, that can't cost her their vote, and no other stir can win it. | What each weather and speech stirs, and in whom, is tested on examples. |
| Each story matches its simulation. | A story has the five events that the simulation used, in order. They take the jury from dawn to the very state that it voted in, with nothing left out. | That the sentences suit the trial: all 100,000 stories are checked against a list of names and weathers. The lines about who was moved, the ending and the picture are tested on examples. Whether a sentence is a fair reason for its effect is the author's judgment. |
| A rescue differs in just one thing, and the window admits it when there's none. | The rescues are exactly the trials that differ in one thing and send her home, so there are none only when no single change helps. The "nearest mercy" is an acquittal that takes the fewest changes. | That the page lists them, glides to them, and shows the admission. |

The proofs cover calls that return, and don't rule out a panic. The filters' counts, the camera and everything that's drawn are only tested.

The brief leaves these open, and they were decided so:
- A judge has no vote, and sways the villagers like anything else. A villager who's evenly torn votes to banish.
- Nothing in a trial is random. The votes are worked out when the page is built, and a trial is held again whenever it's drawn or told.
- Where no single change helps, the page says so, and then offers the nearest acquittal with the number of changes that it takes.
- The open trial stays lit, even if the filter leaves it out.

## The code

It's all in site/src. The first three folders have no vars or views.

| | |
|-|-|
| court/ | The simulation, the stories, the rescues and the filters. Every event's words and effects are in acts/. |
| rose/ | The tracery, the cutting of the glass, and the camera. |
| art/ | The figures and the scenes, as lists of pieces of glass. |
| paint/ | Putting those on the canvas. |
| visit.stet | The page's state. The files beside it are the views. |

It uses Stet's look, tabs, dialog, icons, extra/gestures and extra/zoomable's buttons. It leaves these parts:
- `Zoomable` itself scales one finished picture, while this canvas is repainted in more detail as it's magnified 800 times.
- widgets/tooltips belong to elements, and a shard isn't one.
- extra/data_table and the combobox's `MultiSelect` would sort or hide the filters, which are ten toggles in the order of the glass, with bars to compare at a glance.
- widgets/shortcuts isn't needed, since extra/gestures handles all the keys but Enter and Escape.
