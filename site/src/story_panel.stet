// The story that's written beneath a scene.
import icons { Icon }
import ./court/comparison { Comparison, Contrast, Mark }
import ./court/hearing { hold }
import ./court/jury { Juror, Jury, Votes }
import ./court/story { Effect, Passage, ending_of, list_names, name_jurors, story_of, verdict_of }
import ./court/chain { undo_label }
import ./court/trial { Trial }
import ./jury_sheet { TheirHearts }
import ./rescues { Rescues }
import ./visit
import ./what_if { WhatIfs }

// What the panel shows under the verdict.
type Leaf = story | rescues | what_ifs

pub view StoryPanel(trial: Trial) {
  var leaf = Leaf.story
  live jury = hold(trial)

  fn toggle(wanted: Leaf) {
    @leaf = if @leaf == wanted { :story } else { wanted }
  }

  <article class="light" class.home={@jury.acquits()} aria-label="The story of this trial">
    <header>
      <div class="outcome">
        <h2>{verdict_of(@jury)}</h2>
        <span class="serial">"Trial {trial.number().zero_pad(5)}"</span>
      </div>
      if not @jury.acquits() {
        <button class="ask" on.click={toggle(:rescues)}>
          if @leaf is :rescues { "Read the story again" } else { "What might have saved her?" }
        </button>
      }
      <button class="quiet" aria-pressed={@leaf is :what_ifs} on.click={toggle(:what_ifs)}>
        "What if…"
      </button>
      if visit.way_back is some(earlier) {
        <button class="quiet" on.click={visit.undo()}>{undo_label(earlier, trial)}</button>
      }
      <TheirHearts class="quiet" trial={trial}/>
      <button
        class="ghost icon close"
        aria-label="Back to the whole window"
        on.click={visit.show_all(:button)}
      >
        <Icon name={icons.x}/>
      </button>
    </header>
    if @leaf is not :what_ifs { <p class="ending">{ending_of(@jury)}</p> }
    match @leaf {
      :story => <Acts trial={trial}/>
      :rescues => <Rescues trial={trial}/>
      :what_ifs => <WhatIfs trial={trial}/>
    }
  </article>
}

view Acts(trial: Trial) {
  if visit.comparison is some(compared) { <TurnedVotes compared={compared}/> }
  <ol class="acts" class.compared={visit.comparison is not none}>
    for at, passage in story_of(trial) {
      <Act
        passage={passage}
        title={trial.label(passage.act)}
        contrast={visit.comparison.map(compared => compared.acts[at])}
      />
    }
  </ol>
}

view TurnedVotes(compared: Comparison) {
  <p class="turned-votes">
    if compared.won.is_empty() and compared.lost.is_empty() {
      <b>"No vote changed."</b>
    } else {
      <b class="won">"Votes won:"</b> " {list_names(compared.won)}. "
      <b class="lost">"Lost:"</b> " {list_names(compared.lost)}."
    }
  </p>
}

view Act(passage: Passage, title: Str, contrast: Contrast?) {
  live mark = contrast?.mark

  <li class.changed={@mark == Mark.changed} class.different={@mark == Mark.went_differently}>
    <h3>{title}</h3>
    if contrast is some(marked) and @mark is not none { <OldAct contrast={marked}/> }
    <p class="telling">{passage.event.telling}</p>
    <div class="effects">
      for at, effect in passage.effects() key at { <EffectLine effect={effect}/> }
      if passage.effects().is_empty() { <p class="effect">"Nobody is moved."</p> }
    </div>
    <Hands jury={passage.after} old_count={contrast?.old_count}/>
  </li>
}

// An act's mark, which unfolds into the words that the act had before.
view OldAct(contrast: Contrast) {
  <details>
    <summary title="This act’s old words">
      if contrast.mark == Mark.changed {
        <del>{contrast.old_title}</del>
      } else {
        "Went differently"
      }
    </summary>
    <blockquote>
      <b>"Last time: "</b><span class="old-words">{contrast.old_event.telling}</span>
    </blockquote>
  </details>
}

view EffectLine(effect: Effect) {
  <p class="effect">
    <b class={effect.feeling.name}>
      "{effect.feeling.name} " if effect.rose { "grows" } else { "fades" }
    </b>
    " in {name_jurors(effect.jurors)}"
  </p>
}

// How the jury would vote if the trial stopped here.
view Hands(jury: Jury, old_count: Votes?) {
  <p class="hands">
    for juror in Juror.all { <i class.merciful={jury.heart(juror).is_merciful()}></i> }
    <span>
      "{jury.votes_for_mercy()} for her"
      if old_count is some(count) { ", " <em>"was {count}"</em> }
    </span>
  </p>
}
