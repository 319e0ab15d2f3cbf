// A scene is a stack of layers, in a circle about the origin. Many scenes share each layer.
import math { tau }
import ../court/cast { Advocate, Antic, Judge, Weather, Witness }
import ../court/hearing { hold }
import ../court/jury { Juror }
import ../court/trial { Trial }
import ../rose/geometry { polar }
import ./costumes { advocate_figure, judge_figure, witness_figure }
import ./person { beard, brimmed_hat, cap, face, hair, hood, perrine }
import ./piece {
  Picture, black, disc, glass, gray, green, line, oak, placed, ruby, rust, straw, teal, white,
}
import ./skies { landscape }
import ./sow { loaf, sow }

// This takes in the border.
pub const scene_radius = 108.0

pub type Layer =
  | sky(goes_home: Bool)
  | weather(Weather)
  | judge(Judge)
  | jury(merciful: List<Juror>)
  | witness(Witness)
  | advocate(Advocate)
  | girl(goes_home: Bool)
  | sow(Antic)
  | border
  | emblem

spec fn Layer.is_true_of(self, trial: Trial) -> Bool {
  match self {
    :sky(goes_home) | :girl(goes_home) => goes_home == hold(trial).acquits()
    :weather(weather) => weather == trial.weather
    :judge(judge) => judge == trial.judge
    :jury(merciful) => every juror: Juror {
      merciful.has(juror) == hold(trial).heart(juror).is_merciful()
    }
    :witness(witness) => witness == trial.witness
    :advocate(advocate) => advocate == trial.advocate
    :sow(antic) => antic == trial.antic
    :border => true
    :emblem => false
  }
}

pub fn scene_of(trial: Trial) -> List<Layer> {
  // Nothing in a scene belongs to another trial, and nothing of its own is missing.
  spec goes_home = hold(trial).acquits()
  claim every layer in result { layer.is_true_of(trial) }
  claim result.has(:weather(trial.weather)) and result.has(:sow(trial.antic))
  claim result.has(:judge(trial.judge)) and result.has(:jury(hold(trial).merciful()))
  claim result.has(:witness(trial.witness)) and result.has(:advocate(trial.advocate))
  claim result.has(:sky(goes_home)) and result.has(:girl(goes_home))

  jury = hold(trial)
  [
    :sky(jury.acquits()),
    :weather(trial.weather),
    :judge(trial.judge),
    :jury(jury.merciful()),
    :witness(trial.witness),
    :advocate(trial.advocate),
    :girl(jury.acquits()),
    :sow(trial.antic),
    :border,
  ]
}

pub fn Layer.picture(self) -> Picture {
  match self {
    :sky(true) => rays(["#ffc93a", "#ffdd70", "#f7b526"])
    :sky(false) => rays(["#1c3fb8", "#2756d4", "#16309a"])
    :weather(weather) => landscape(weather)
    :judge(judge) => on_the_bench(judge)
    :jury(merciful) => jury_box(merciful)
    :witness(witness) => placed(witness_figure(witness), -70, 55, scale: 0.95)
    :advocate(advocate) => placed(advocate_figure(advocate), 70, 55, scale: 0.95, is_mirrored: true)
    :girl(goes_home) => placed(perrine(goes_home), 40, 79, is_mirrored: true)
    :sow(antic) => placed(sow(antic), -19, 54)
    :border => border()
    :emblem => emblem()
  }
}

fn on_the_bench(judge: Judge) -> Picture {
  throne: Picture = [
    glass(white, "M-26 -24 V-64 Q-25 -86 0 -97 Q25 -86 26 -64 V-24 Z"),
    glass("#5e1430", "M-22 -24 V-64 Q-21 -83 0 -92 Q21 -83 22 -64 V-24 Z"),
  ]
  bench = [
    glass(oak, "M-29 -26 H29 V14 H-29 Z"),
    glass(green, "M-32 -30 H32 V-21 l-8 4 l-8 -4 l-8 4 l-8 -4 l-8 4 l-8 -4 l-8 4 l-8 -4 Z"),
  ]
  throne + placed(judge_figure(judge), -3, -4, scale: 1.05) + bench
}

table headgear_of(juror: Juror) -> Picture {
  :odo     => [cap(white)]
  :thibaut => [hair(gray), cap(teal)]
  :raoul   => [hair(black)]
  :jehanne => [hair(rust)]
  :anseau  => [beard(gray)]
  :berthe  => [hair(white), brimmed_hat(straw)]
  :mahaut  => [hood(black)]
  :guillot => [hair(oak)]
  :ysabeau => [hood(white)]
}

// A juror is dressed in gold or in blue, according to their vote. The origin is the head's middle.
pub fn bust(juror: Juror, is_merciful: Bool) -> Picture {
  coat: Picture = [
    glass(
      if is_merciful { "#ffd23e" } else { "#3566e6" },
      "M-10.5 38 V16 Q-10 6 0 6 Q10 6 10.5 16 V38 Z",
    ),
  ]
  coat + placed(face(), 0, 56) + headgear_of(juror)
}

fn jury_box(merciful: [Juror]) -> Picture {
  row = Juror.all.flat_map(
    juror => placed(bust(juror, merciful.has(juror)), 12.0 * F64(Int(juror) - 4), -9, scale: 0.57)
  )
  row + [glass(oak, "M-56 11 H56 V16 H-56 Z")]
}

// The hub of the window shows the two of them before any of this happened.
fn emblem() -> Picture {
  rays(["#4a2a8c", "#5d38a6", "#3b2075"])
    + [glass(green, "M-92 40 Q0 22 92 40 A100 100 0 0 1 -92 40 Z")]
    + placed(perrine(true), 53, 52, scale: 1.9, is_mirrored: true)
    + placed(sow(:nuzzles), -36, 12, scale: 1.6)
    + placed(loaf(0, 0), 0, 76, scale: 1.8)
    + border()
}

fn rays(colors: [Literal]) -> Picture {
  count = 18
  List.filled_by(count, index => {
    from = polar(100, tau * F64(index) / F64(count))
    to = polar(100, tau * F64(index + 1) / F64(count))
    glass(colors[index % colors.size], "M0 -20 L{from.x} {from.y} A100 100 0 0 1 {to.x} {to.y} Z")
  })
}

fn border() -> Picture {
  ring = disc(ruby, 0, 0, 102).path
  pearls = List.filled_by(40, index => polar(102, tau * F64(index) / 40.0))
  dots = pearls.map(pearl => "M{pearl.x} {pearl.y} h0.01").join(" ")
  [
    line(ring, width: 10),
    line(ring, color: ruby, width: 6),
    line(dots, width: 5.5),
    line(dots, color: white, width: 3.4),
  ]
}
