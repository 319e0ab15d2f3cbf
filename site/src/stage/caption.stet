// The words in the canvas's corner: the trial that a click would open, or else a hint.
import ../court/hearing { hold }
import ../court/story { verdict_of }
import ../court/trial { Factor, Trial }
import ../half_second
import ../rose/geometry { Point }
import ../visit

pub view CaptionOrHint(mouse: Point?) {
  live is_hidden = visit.is_gliding or half_second.hides_caption
  live pointed_at = if mouse is some(pixel) and not @is_hidden {
    visit.captioned_at(pixel)
  } else {
    none
  }

  if @pointed_at is some(trial) and visit.open_trial != trial {
    <Caption trial={trial}/>
  } else if visit.camera.zoom == 1.0 {
    <p class="hint">"Choose any shard." <span>"Scroll or pinch to go closer."</span></p>
  }
}

view Caption(trial: Trial) {
  live jury = hold(trial)

  <div class="caption" class.home={@jury.acquits()}>
    <strong>{verdict_of(@jury)}</strong>
    for factor in Factor.all { <span>{trial.label(factor)}</span> }
  </div>
}
