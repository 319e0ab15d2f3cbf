// The answer to "What might have saved her?"
import ./court/census { every_trial }
import ./court/trial { Factor, Trial }
import ./visit

table no_help_from(factor: Factor) -> Str {
  :weather  => "No other weather would have saved her."
  :judge    => "No other judge would have saved her."
  :witness  => "No other witness would have saved her."
  :advocate => "No other advocate would have saved her."
  :antic    => "Nothing else that she could do would have saved her."
}

pub view Rescues(trial: Trial) {
  live found = every_trial.rescues(trial)

  if @found.is_empty() {
    <Admission trial={trial}/>
  } else {
    <p class="answer">
      if @found.size == 1 {
        "Just one change would have sent her home."
      } else {
        "Any one of these {@found.size} changes would have sent her home."
      }
    </p>
    <ol class="acts">
      for factor in Factor.all {
        others = @found.filter(other => trial.first_difference(other) == factor)
        <Alternatives trial={trial} factor={factor} others={others}/>
      }
    </ol>
  }
}

view Alternatives(trial: Trial, factor: Factor, others: [Trial]) {
  <li>
    <h3>{trial.label(factor)}</h3>
    <p class="aside">
      if others.is_empty() { {no_help_from(factor)} } else { "If instead…" }
    </p>
    <div class="ways">
      for other in others key other.number() {
        <button class="plain rescue" on.click={visit.step_to(other)}>{other.label(factor)}</button>
      }
    </div>
  </li>
}

view Admission(trial: Trial) {
  live nearest = every_trial.nearest_mercy(trial, visit.filter)

  <div class="admission">
    <p class="answer">"No single change would have saved her."</p>
    <p>
      "Not another weather, judge, witness or advocate, and nothing that she could have done. "
      "All {trial.neighbors().size} of those trials end in banishment too."
    </p>
    if @nearest is some(nearest) {
      <button class="plain rescue" on.click={visit.step_to(nearest)}>
        "Go to the nearest mercy"
        if not visit.filter.picks.is_empty() { " in the lit glass" }
        ", {trial.distance_to(nearest)} changes away"
      </button>
    } else {
      <p class="no-mercy">"She is banished in every trial that the filter lights."</p>
    }
  </div>
}
