// The answer to "What might have saved her?"
import ./court/census { every_trial }
import ./court/trial { Factor, Trial }
import ./visit

table no_help_from(factor: Factor) -> Str {
  :weather  => "No other weather would have saved her."
  :judge    => "No other judge would have saved her."
  :witness  => "No other witness would have saved her."
  :advocate => "No other advocate would have saved her."
  :antic    => "Nothing else that she could do would have saved her."
}

table dimmed_help_from(factor: Factor) -> Str {
  :weather  => "Other weather would have saved her, but only in the dimmed glass."
  :judge    => "Another judge would have saved her, but only in the dimmed glass."
  :witness  => "Another witness would have saved her, but only in the dimmed glass."
  :advocate => "Another advocate would have saved her, but only in the dimmed glass."
  :antic    => "She could have saved herself, but only in the dimmed glass."
}

pub view Rescues(trial: Trial) {
  live found = every_trial.rescues_under(trial, visit.filter)

  if @found.lit.is_empty() {
    <Admission trial={trial} dimmed_count={@found.dimmed.size}/>
  } else {
    <p class="answer">
      if @found.lit.size > 1 {
        "Any one of these {@found.lit.size} changes would have sent her home."
      } else if @found.dimmed.is_empty() {
        "Just one change would have sent her home."
      } else {
        "This change would have sent her home."
      }
      if not @found.dimmed.is_empty() { " The filter hides {@found.dimmed.size} more." }
    </p>
    <ol class="acts">
      for factor in Factor.all {
        others = @found.lit.filter(other => trial.first_difference(other) == factor)
        has_dimmed = @found.dimmed.any(other => trial.first_difference(other) == factor)
        <RescueColumn trial={trial} factor={factor} others={others} has_dimmed={has_dimmed}/>
      }
    </ol>
  }
}

view RescueColumn(trial: Trial, factor: Factor, others: [Trial], has_dimmed: Bool) {
  <li>
    <h3>{trial.label(factor)}</h3>
    <p class="aside">
      if not others.is_empty() {
        "If instead…"
      } else if has_dimmed {
        {dimmed_help_from(factor)}
      } else {
        {no_help_from(factor)}
      }
    </p>
    <div class="ways">
      for other in others key other.number() {
        <button class="plain rescue" on.click={visit.step_to(other)}>{other.label(factor)}</button>
      }
    </div>
  </li>
}

view Admission(trial: Trial, dimmed_count: Int) {
  live nearest = every_trial.nearest_mercy(trial, visit.filter)

  <div class="admission">
    if dimmed_count == 0 {
      <p class="answer">"No single change would have saved her."</p>
      <p>
        "Not another weather, judge, witness or advocate, and nothing that she could have done. "
        "All {trial.neighbors().size} of those trials end in banishment too."
      </p>
    } else {
      <p class="answer">"No single change in the lit glass would have saved her."</p>
      <p>"The filter hides {dimmed_count.with_noun("change", "changes")} that would have."</p>
    }
    if @nearest is some(nearest) {
      <button class="plain rescue" on.click={visit.step_to(nearest)}>
        "Go to the nearest mercy"
        if not visit.filter.picks.is_empty() { " in the lit glass" }
        ", {trial.distance_to(nearest)} changes away"
      </button>
    } else {
      <p class="no-mercy">"She is banished in every trial that the filter lights."</p>
    }
  </div>
}
