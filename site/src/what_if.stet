// The answer to "What if…": how the vote would have gone with any one thing changed.
import icons { Icon }
import ./court/census { WhatIf, every_trial }
import ./court/trial { Factor, Trial }
import ./visit

pub view WhatIfs(trial: Trial) {
  <p class="legend">
    "The votes for mercy, with just one thing changed. "
    <span aria-hidden="true"><Icon name={icons.house}/>" marks where she goes home."</span>
  </p>
  <ol class="acts factors">
    for factor in Factor.all {
      <li>
        <h3>{factor.label}</h3>
        <div class="choices">
          for choice, what_if in every_trial.what_ifs(trial, factor) key choice {
            if what_if.trial == trial {
              <p class="own" aria-current="true"><span>{trial.label(factor)}</span><i>"now"</i></p>
            } else {
              <WhatIfButton what_if={what_if} factor={factor}/>
            }
          }
        </div>
      </li>
    }
  </ol>
}

view WhatIfButton(what_if: WhatIf, factor: Factor) {
  live label = what_if.trial.label(factor)
  live outcome = if what_if.goes_home { "she goes home" } else { "she is banished" }

  <button
    class="plain what-if"
    class.home={what_if.goes_home}
    aria-label="{@label}, {what_if.votes.with_noun("vote", "votes")} for mercy, {@outcome}"
    on.click={visit.step_to(what_if.trial)}
  >
    <span>{@label}</span>
    if what_if.goes_home { <Icon name={icons.house}/> }
    <b>"{what_if.votes}"</b>
  </button>
}
