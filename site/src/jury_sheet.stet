// A look into the jurors' hearts, either at dawn or at each moment of one trial.
import widgets/dialog { Dialog }
import widgets/tabs
import ./art/piece { Piece, ink }
import ./art/scene { bust }
import ./court/jury { Feeling, Juror, Jury }
import ./court/moments { JuryMoment, moments_of }
import ./court/trial { Factor, Trial }
import ./half_second

table sketch_of(juror: Juror) -> Str {
  :odo     => "A devout trader. It was his bread."
  :thibaut => "A trader and a father, with a secret."
  :raoul   => "A merry trader, and always peckish."
  :jehanne => "A merry trader, and a mother of six."
  :anseau  => "Poor and devout, with a little Latin."
  :berthe  => "Devout, with goats and cabbages."
  :mahaut  => "A poor, devout mother, who eats last."
  :guillot => "Poor and merry. He knows his beasts."
  :ysabeau => "A mother, with a pig of her own."
}

table title_after(act: Factor?) -> Str {
  none            => "The jury at dawn"
  some(:weather)  => "The jury after the weather"
  some(:judge)    => "The jury after the judge"
  some(:witness)  => "The jury after the witness"
  some(:advocate) => "The jury after the advocate"
  some(:antic)    => "The jury at the vote"
}

const at_the_vote = 5

pub view MeetTheJury() {
  var is_open = false

  <button on.click={@is_open = true}>"Meet the jury"</button>
  if @is_open {
    <Sheet title={title_after(none)} on.close={@is_open = false}>
      <Jurors moment={JuryMoment.at_dawn()}/>
    </Sheet>
  }
}

pub view TheirHearts(trial: Trial, ...button) {
  var shown: Int? = none
  live moments = moments_of(trial)

  <button on.click={@shown = at_the_vote} ...>"Their hearts"</button>
  if @shown is some(shown) {
    <Sheet title={title_after(@moments[shown].act)} on.close={@shown = none}>
      <tabs.Tabs
        id="moments"
        class="moments"
        aria-label="At dawn, or after an act"
        items={List.filled_by(@moments.size, at => at)}
        selected={shown}
        on.select={@shown = value}
      >
        view label(at) {
          {@moments[at].act.map(act => trial.label(act)) else "Dawn"}
        }
      </tabs.Tabs>
      <tabs.Panel id="moments" class="moment">
        <Room jury={@moments[shown].jury}/>
        <Jurors moment={@moments[shown]}/>
      </tabs.Panel>
    </Sheet>
  }
}

// A story is a live region, which would otherwise read out all nine hearts at each moment.
view Sheet(title: Str, on.close, children: view()) {
  <Dialog
    class="light sheet-of-hearts"
    aria-label={title}
    aria-live="off"
    on.close={on.close()}
    on.click={half_second.report(:sheet_clicked)}
  >
    <header>
      <h2>{title}</h2>
      <button class="small" on.click={on.close()}>"Close"</button>
    </header>
    <p class="rule">
      "A villager votes for mercy when affection outweighs hunger and grudge together, and five "
      "votes send her home. The weather, the judge, the testimony and the pig can only stir those "
      "three feelings."
    </p>
    children()
  </Dialog>
}

view Room(jury: Jury) {
  <div class="room">
    <p class="mood">"The room’s mood is " <b class={jury.mood().name}>{jury.mood().name}</b></p>
    <p class="totals">
      for feeling in Feeling.all {
        <span class={feeling.name}>"{feeling.name} " <b>"{jury.total(feeling)}"</b></span>
      }
    </p>
    <p class="why">
      "The mood is the greatest total, and a tie goes to grudge, then hunger. It can change what "
      "comes of the advocate’s speech and the pig’s antic. A ringed number is how far the act "
      "moved that feeling."
    </p>
  </div>
}

view Jurors(moment: JuryMoment) {
  <ul>
    for juror in Juror.all { <JurorCard juror={juror} moment={moment}/> }
  </ul>
}

view JurorCard(juror: Juror, moment: JuryMoment) {
  heart = moment.jury.heart(juror)

  <li class.merciful={heart.is_merciful()}>
    <svg viewBox="-17 -18 34 44" aria-hidden="true">
      for at, piece in bust(juror, heart.is_merciful()) key at { <PieceOfGlass piece={piece}/> }
    </svg>
    <div>
      <h3>"{juror.label} the {juror.trade}"</h3>
      <p class="sketch">{sketch_of(juror)}</p>
      for feeling in Feeling.all {
        <Gauge
          feeling={feeling}
          strength={heart.strength(feeling)}
          shift={moment.shift(juror, feeling)}
        />
      }
      <p class="vote">
        if heart.is_merciful() { "For mercy" } else { "For banishment" }
      </p>
    </div>
  </li>
}

view Gauge(feeling: Feeling, strength: Int, shift: Int) {
  <p class="feeling {feeling.name}">
    <span>{feeling.name}</span>
    <i style.width="{8 * strength}px"></i>
    <b>"{strength}"</b>
    if shift > 0 { <em>"+{shift}"</em> } else if shift < 0 { <em>"−{-shift}"</em> }
  </p>
}

// The pieces of a bust are moved into place, but never turned or scaled.
view PieceOfGlass(piece: Piece) {
  <g transform="translate({piece.placement.base.x} {piece.placement.base.y})">
    match piece.finish {
      :glass => <path d={piece.path} fill={piece.color} stroke={ink} stroke-width="1"/>
      :line(width) => <path d={piece.path} fill="none" stroke={piece.color} stroke-width={width}/>
    }
  </g>
}
