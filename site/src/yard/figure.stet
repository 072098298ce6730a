// A child, drawn with their feet at the origin and facing right.
import ./scene { Pose }

const skins: [Literal] = ["#fbd9bd", "#f0bf96", "#d69b6b", "#a86d45", "#7a4b2e"]
const hair_colors: [Literal] = ["#241a15", "#3d2817", "#6d401f", "#b5561f", "#e0b452", "#1b1b22"]

const shirts: [Literal] = [
  "#e4572e", "#f3b431", "#3fa66b", "#3d8bd9", "#9b62c9", "#f08bb0", "#25b0b0", "#f6efdd", "#c2364d",
]

const hairstyles: [Literal] = [
  "M-10.5-39a10.5 11 0 0 1 21-2q-9 1-13-4q-2 5-8 6Z",
  "M-12-31q-2-20 12-20t11 13q-8-2-11-7q-5 5-6 14Z",
  "M-10-38a10 11 0 0 1 20-3q-10 0-12-4q-2 6-8 7ZM-13-42a4.5 5.5 0 1 0 .1 0M13-43a4 5.5 0 1 0 .1 0",
  "M-11-36a6 6 0 0 1-1-10a7 7 0 0 1 11-6a7 7 0 0 1 11 4a5 5 0 0 1 1 8q-10-6-16-2Z",
  "M-10.5-38a10.5 11 0 0 1 21-3q-8-1-10-4q-4 6-11 7ZM-4-57a4.5 4.5 0 1 0 .1 0",
  "M-10.5-38l-1-9 4 1 1-6 5 3 4-4 2 5 5-1 1 8q-9-4-16-2Z",
]

table limbs(pose: Pose) -> (Literal, Literal) {
  :standing             => ("M-3-12V-1M3-12V-1", "M-6-26l-4 11M6-26l4 11")
  :shooting             => ("M-3-12l-2 4h-7M3-12l7-3v7", "M-6-26l-3 10M5-25l14 12")
  :turning              => ("M-3-12l-2 11M3-12l2 11", "M-6-26l-4 11M5-25l9 3")
  :jumping or :skipping => ("M-3-12V-1M3-12V-1", "M-6-26l-9 6M6-26l9 6")
  :reading              => ("M-2-12l-7 2 12 1M2-12l9 2-10 1", "M-6-26l2 8M6-26l6 6")
  :moping               => ("M-2-12l-7 2 12 1M2-12l9 2-10 1", "M-6-26l-2 9 8 1M6-26l3 9-7 1")
}

// The look is a number whose digits, in mixed bases, choose each feature.
pub view Figure(look: Int, pose: Pose = :standing, has_crown: Bool = false) {
  skin = skins[look % skins.size]
  shirt = shirts[look / 5 % shirts.size]
  (legs, arms) = limbs(pose)

  <g class="figure {pose.name}">
    if pose == :skipping { <path class="own-rope" d="M-15-20C-26-72 26-72 15-20"/> }
    <g class="body">
      <path class="legs" d={legs}/>
      <path class="arms" d={arms} stroke={skin}/>
      <path d="M-6-29h12q3 9 2.5 18h-17q-.5-9 2.5-18Z" fill={shirt}/>
      <circle cy="-38" r="10" fill={skin}/>
      <path
        d={hairstyles[look / 45 % hairstyles.size]}
        fill={hair_colors[look / 270 % hair_colors.size]}
      />
      <path
        class="face"
        d={
          if pose == :moping {
            "M0-37v1M6-37v1M.5-31.5q2.5-2.5 5 0"
          } else {
            "M0-38v1M6-38v1M1-33q2 1.5 4 0"
          }
        }
      />
      if has_crown { <path class="crown" d="M-8-46l-2-13 6 5 4-8 4 8 6-5-2 13Z"/> }
      if pose == :reading {
        <path class="comic" d="M-5-27l9 2 9-3v12l-9 3-9-2ZM4-25v12"/>
      }
    </g>
  </g>
}

// A child's head and shoulders, to go beside their name.
pub view Portrait(look: Int) {
  <svg class="portrait" viewBox="-19 -58 38 38" aria-hidden="true"><Figure look={look}/></svg>
}
