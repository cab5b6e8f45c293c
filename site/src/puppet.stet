// The puppet, and the ruler that his nose grows along.
import ./measure { Tenths }
import ./nose

pub type Mood = honest | sly | caught

// Where the tip of his nose is when he's telling the truth, which is the ruler's zero.
const zero_x = 162.0
const nose_y = 122.0

const ruler_marks: List<Tenths> = [0, 100, 250, 500, 1000, 2500, 10_000, 100_000]

// A leaf sprouts as the nose grows past each of these lengths.
const leaf_places = [150.0, 265.0, 420.0, 560.0, 650.0]

table mouth(mood: Mood) -> Literal {
  :honest => "M 98 142 Q 114 150 130 141 Q 114 162 98 142"
  :sly    => "M 90 136 Q 112 148 134 139 Q 112 168 90 136"
  :caught => "M 106 150 Q 114 135 122 150 Q 114 158 106 150"
}

table eyebrows(mood: Mood) -> Literal {
  :honest => "M 88 95 Q 98 89 108 94 M 118 94 Q 127 89 136 95"
  :sly    => "M 88 93 Q 98 95 109 101 M 118 98 Q 127 88 137 90"
  :caught => "M 88 97 Q 98 95 107 88 M 119 88 Q 127 95 136 97"
}

pub view Puppet(growth: F64, mood: Mood) {
  <svg class="puppet mood-{mood.name}" viewBox="0 0 900 400" aria-hidden="true">
    <Ruler/>
    <path class="string" d="M 66 0 V 118 M 104 0 V 50"/>
    <Legs/>
    <Arms/>
    <Body/>
    <Head mood={mood}/>
    <Nose growth={growth}/>
  </svg>
}

view Ruler() {
  <g class="ruler">
    <rect x={zero_x - 8.0} y="140" width={nose.longest + 12} height="28" rx="3"/>
    for gap in ruler_marks {
      x = zero_x + F64(nose.growth(gap))
      <line x1={x} x2={x} y1="140" y2="148"/>
      <text x={x} y="162">{measure.tenths_text(gap)}</text>
    }
    <text class="unit" x="878" y="162">"points"</text>
  </g>
}

view Nose(growth: F64) {
  tip = zero_x + growth

  for i, place in leaf_places key i {
    size = ((growth - place) / 25.0).clamp(0.0, 1.0)
    <g transform="translate({zero_x + place - 20.0} {nose_y - 3.0}) scale({size})">
      <path class="twig" d="M 0 0 Q 2 -8 8 -12"/>
      <path
        class="leaf"
        d="M 7 -11 Q 12 -27 31 -22 Q 25 -6 7 -11 M 3 -7 Q -1 -21 -14 -19 Q -11 -6 3 -7"
      />
    </g>
  }
  <path class="wood" d="M 120 114 L {tip - 4.0} 118 a 4 4 0 0 1 0 8 L 120 131"/>
  <line class="nose-tip" x1={tip} x2={tip} y1={nose_y + 6.0} y2="149"/>
}

view Head(mood: Mood) {
  <circle class="wood" cx="102" cy="118" r="46"/>
  <path class="hair" d="M 57 126 Q 48 84 84 76 L 132 78 Q 112 92 84 88 Q 78 104 68 110 Z"/>
  <circle class="wood" cx="63" cy="122" r="9"/>
  <circle class="cheek" cx="85" cy="133" r="8"/>
  for x in [99, 126] {
    <g class="eye">
      <ellipse cx={x} cy="108" rx="8" ry="9.5"/>
      <circle class="pupil" cx={x} cy="109" r="4.2"/>
    </g>
  }
  <path class="eyebrows" d={eyebrows(mood)}/>
  <path class="mouth" d={mouth(mood)}/>
  <path class="sweat" d="M 77 98 q 8 12 0 15 q -8 -3 0 -15"/>
  <path class="red" d="M 80 70 Q 52 58 50 32 Q 78 40 86 66 Z"/>
  <path class="green" d="M 66 82 Q 80 46 104 40 Q 124 50 132 76 Z"/>
  <path class="gold" d="M 52 90 Q 92 62 146 78 Q 148 85 140 85 Q 96 76 58 96 Z"/>
}

view Body() {
  <rect class="wood" x="93" y="158" width="16" height="20"/>
  <path class="shirt" d="M 72 184 Q 100 168 130 184 L 128 246 H 74 Z"/>
  <path
    class="red"
    d="M 82 179 h 8 v 56 h 22 v -56 h 8 v 56 h 9 l 6 46 h -30 l -4 -16 l -4 16 h -30 l 6 -46 h 9 Z"
  />
  <circle class="gold" cx="86" cy="240" r="3.5"/>
  <circle class="gold" cx="116" cy="240" r="3.5"/>
  <path class="green" d="M 101 179 l -19 -9 v 19 Z l 19 -9 v 19 Z"/>
  <circle class="green" cx="101" cy="179" r="5"/>
}

view Arms() {
  <g>
    <path class="string" d="M 52 0 V 250"/>
    <Limb from={(74, 190)} joint={(54, 218)} to={(52, 248)}/>
    <circle class="shirt" cx="52" cy="254" r="9"/>
  </g>
  <g class="front-arm">
    <Limb from={(128, 190)} joint={(138, 220)} to={(158, 234)}/>
    <path class="shirt" d="M 156 226 l 25 9 q 3 6 -4 6 l -8 -1 a 9 9 0 1 1 -13 -14"/>
  </g>
}

view Legs() {
  for x in [84, 118] {
    <g class="leg">
      <Limb from={(x, 274)} joint={(x + 3, 310)} to={(x - 1, 346)}/>
      <path class="hair" d="M {x - 10} 342 h 16 q 20 4 18 16 h -35 Z"/>
    </g>
  }
}

view Limb(from: (Int, Int), joint: (Int, Int), to: (Int, Int)) {
  <path class="limb" d="M {from.0} {from.1} L {joint.0} {joint.1} L {to.0} {to.1}"/>
  <circle class="wood" cx={joint.0} cy={joint.1} r="7"/>
}
