// A look into the jurors' hearts, either at dawn or when one trial's vote was called.
import widgets/dialog { Dialog }
import ./art/piece { Piece, ink }
import ./art/scene { bust }
import ./court/jury { Feeling, Heart, Juror, Jury }

table sketch_of(juror: Juror) -> Str {
  :odo     => "A devout trader. It was his bread."
  :thibaut => "A trader and a father, with a secret."
  :raoul   => "A merry trader, and always peckish."
  :jehanne => "A merry trader, and a mother of six."
  :anseau  => "Poor and devout, with a little Latin."
  :berthe  => "Devout, with goats and cabbages."
  :mahaut  => "A poor, devout mother, who eats last."
  :guillot => "Poor and merry. He knows his beasts."
  :ysabeau => "A mother, with a pig of her own."
}

pub view JuryButton(label: Str, title: Str, jury: Jury, ...button) {
  var is_open = false

  <button on.click={@is_open = true} ...>{label}</button>
  if @is_open {
    <Dialog class="light sheet-of-hearts" aria-label={title} on.close={@is_open = false}>
      <header>
        <h2>{title}</h2>
        <button class="small" on.click={@is_open = false}>"Close"</button>
      </header>
      <p>
        "A villager votes for mercy when affection outweighs hunger and grudge together, and five "
        "votes send her home. The weather, the judge, the testimony and the pig can only stir those "
        "three feelings."
      </p>
      <ul>
        for juror in Juror.all { <JurorCard juror={juror} heart={jury.heart(juror)}/> }
      </ul>
    </Dialog>
  }
}

view JurorCard(juror: Juror, heart: Heart) {
  <li class.merciful={heart.is_merciful()}>
    <svg viewBox="-17 -18 34 44" aria-hidden="true">
      for at, piece in bust(juror, heart.is_merciful()) key at { <PieceOfGlass piece={piece}/> }
    </svg>
    <div>
      <h3>"{juror.label} the {juror.trade}"</h3>
      <p class="sketch">{sketch_of(juror)}</p>
      for feeling in Feeling.all {
        <p class="feeling {feeling.name}">
          <span>{feeling.name}</span>
          <i style.width="{8 * heart.strength(feeling)}px"></i>
          <b>"{heart.strength(feeling)}"</b>
        </p>
      }
      <p class="vote">
        if heart.is_merciful() { "For mercy" } else { "For banishment" }
      </p>
    </div>
  </li>
}

// The pieces of a bust are moved into place, but never turned or scaled.
view PieceOfGlass(piece: Piece) {
  <g transform="translate({piece.placement.base.x} {piece.placement.base.y})">
    match piece.finish {
      :glass => <path d={piece.path} fill={piece.color} stroke={ink} stroke-width="1"/>
      :line(width) => <path d={piece.path} fill="none" stroke={piece.color} stroke-width={width}/>
    }
  </g>
}
