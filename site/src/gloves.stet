import ./picture/outline { Outline, Point }
import ./steel/spot { Spot }

pub view Gloves(outline: Outline) {
  <defs>
    <linearGradient id="leather" gradientUnits="userSpaceOnUse" x1="-40" y1="-60" x2="0" y2="110">
      <stop offset="0" stop-color="#f0c878"/>
      <stop offset="1" stop-color="#b07a32"/>
    </linearGradient>
    <linearGradient id="sleeve" x1="0.85" y1="0.1" x2="0.25" y2="0.85">
      <stop offset="0" stop-color="#3a4f6e"/>
      <stop offset="1" stop-color="#1a2334" stop-opacity="0"/>
    </linearGradient>
  </defs>
  <Glove edge={outline.point_of(Spot { x: 0, y: 500 })} facing={1}/>
  <Glove edge={outline.point_of(Spot { x: 1000, y: 500 })} facing={-1}/>
}

// A left hand, or its mirror image, with the fingers behind the sheet and the thumb in front.
view Glove(edge: Point, facing: Int) {
  <g class="glove" transform="{edge.translation()} scale({facing} 1)">
    <path class="sleeve" d="M-116 84 L-230 250 L-120 320 L-38 134 Z"/>
    <path
      class="leather"
      d="M0 -66 C-22 -72 -52 -66 -68 -42 C-84 -16 -88 26 -100 66 L-36 108 C-20 92 -6 74 0 52 Z"
    />
    <path class="seam" d="M0 -42 C-18 -47 -36 -44 -48 -32 M0 -18 C-16 -23 -30 -20 -42 -10"/>
    <path class="shadow" d="M0 -6 L34 -16 C60 -20 70 10 46 26 L0 66 Z"/>
    <path
      class="leather"
      d="M-58 30 C-40 4 -6 -12 26 -25 C50 -33 64 -4 42 9 C24 20 10 36 2 56 C-4 72 -16 88 -30 100"
    />
    <path class="stitches" d="M-46 34 C-28 10 0 -4 30 -15"/>
    <path
      class="cuff"
      d="M-104 56 L-26 106 Q-22 110 -25 115 L-42 146 Q-45 150 -50 147 L-127 98 Q-131 94 -128 89 L-112 59 Q-109 54 -104 56 Z"
    />
    <path class="stitches" d="M-115 80 L-38 129"/>
  </g>
}
