// The controls that choose which glass stays lit, and the count of how those trials end.
import icons { Icon }
import widgets/tabs
import ./court/census { every_trial }
import ./court/filter { Filter, Pick, Tally }
import ./court/trial { Factor }
import ./court/veins { Vein, known_veins }
import ./visit

table where_to_look(factor: Factor) -> Str {
  :weather  => "Each weather is a band across the glass."
  :judge    => "Each judge has one great petal."
  :witness  => "Each witness has an opening in every petal."
  :advocate => "Each advocate has one shard in every ten."
  :antic    => "Each antic is a vein along the glass."
}

pub view Count() {
  live lit = visit.filter.tally(every_trial)

  <p class="count" role="status">
    "She goes home in " <strong>{@lit.acquittals.with_commas()}</strong>
    " of {@lit.trials.with_commas()} " if @lit.trials == 1 { "trial" } else { "trials" }
  </p>
}

pub view Filters() {
  var factor = Factor.weather
  live tallies = visit.filter.tally_by(@factor, every_trial)

  <section aria-label="Filters">
    <tabs.Tabs
      id="factors"
      aria-label="Filter by"
      items={Factor.all}
      selected={@factor}
      on.select={@factor = value}
    >
      view label(tab) { {tab.label} }
    </tabs.Tabs>
    <tabs.Panel id="factors">
      for choice in 0..10 {
        <ChoiceRow pick={Pick { factor: @factor, choice }} tally={@tallies[choice]}/>
      }
    </tabs.Panel>
    <div class="picks" tabindex="-1">
      if visit.filter.picks.is_empty() { <p>{where_to_look(@factor)}</p> } else { <Picks/> }
    </div>
  </section>
}

view ChoiceRow(pick: Pick, tally: Tally) {
  <button
    class="plain choice"
    aria-pressed={visit.filter.picks.has(pick)}
    on.click={visit.toggle(pick)}
  >
    <span class="name">{pick.label()}</span>
    <span class="bar">
      <span style.width="{100.0 * F64(tally.acquittals) / F64(tally.trials)}%"></span>
    </span>
    <span class="share">{tally.percent()}</span>
  </button>
}

view Picks() {
  for pick in visit.filter.picks key pick.label() {
    <button class="small pick" aria-label="Remove {pick.label()}" on.click={visit.toggle(pick)}>
      {pick.label()}<Icon name={icons.x}/>
    </button>
  }
  <button class="small ghost" on.click={visit.set_filter(Filter {})}>"Light it all"</button>
}

pub view Veins() {
  <section class="veins">
    <h2>"Veins of mercy"</h2>
    <div>
      for vein in known_veins {
        <button class="small" aria-pressed={vein.is_lit_by(visit.filter)} on.click={follow(vein)}>
          {vein.title}
        </button>
      }
    </div>
    <p class="cause">
      if known_veins.first_where(vein => vein.is_lit_by(visit.filter)) is some(vein) {
        {vein.cause}
      } else {
        "Every streak of gold has a cause. Here are six, and the rest are yours to find."
      }
    </p>
  </section>
}

fn follow(vein: Vein) {
  visit.set_filter(Filter { picks: if vein.is_lit_by(visit.filter) { [] } else { vein.picks } })
  visit.show_all(:button)
}
