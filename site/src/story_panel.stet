// The story that's written beneath a scene.
import icons { Icon }
import ./court/hearing { hold }
import ./court/jury { Juror, Jury }
import ./court/story { Effect, Passage, ending_of, name_jurors, story_of, verdict_of }
import ./court/trial { Trial }
import ./visit

pub view StoryPanel(trial: Trial) {
  live jury = hold(trial)

  <article class="light" class.home={@jury.acquits()} aria-label="The story of this trial">
    <header>
      <div class="outcome">
        <h2>{verdict_of(@jury)}</h2>
        <span class="serial">"Trial {trial.number().zero_pad(5)}"</span>
        <p class="ending">{ending_of(@jury)}</p>
      </div>
      <button
        class="ghost icon close"
        aria-label="Back to the whole window"
        on.click={visit.show_all()}
      >
        <Icon name={icons.x}/>
      </button>
    </header>
    <ol class="acts">
      for passage in story_of(trial) { <Act trial={trial} passage={passage}/> }
    </ol>
  </article>
}

view Act(trial: Trial, passage: Passage) {
  <li>
    <h3>{trial.label(passage.act)}</h3>
    <p class="telling">{passage.event.telling}</p>
    <div class="effects">
      for at, effect in passage.effects() key at { <EffectLine effect={effect}/> }
      if passage.effects().is_empty() { <p class="effect">"Nobody is moved."</p> }
    </div>
    <Hands jury={passage.after}/>
  </li>
}

view EffectLine(effect: Effect) {
  <p class="effect">
    <b class={effect.feeling.name}>
      "{effect.feeling.name} " if effect.rose { "grows" } else { "fades" }
    </b>
    " in {name_jurors(effect.jurors)}"
  </p>
}

// How the jury would vote if the trial stopped here.
view Hands(jury: Jury) {
  <p class="hands">
    for juror in Juror.all { <i class.merciful={jury.heart(juror).is_merciful()}></i> }
    <span>"{jury.votes_for_mercy()} for her"</span>
  </p>
}
