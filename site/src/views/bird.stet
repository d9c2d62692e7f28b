// A warbler, for use inside an <svg>. It faces right, with its feet at the origin.
import ../rules/table { Species }

pub view Bird(species: Species) {
  <g class="plumage" data-species={species.name}>
    <path class="legs" d="M-1 -4L-1.5 0M2.5 -4L2.5 0"/>
    <path
      class="outline"
      d="M-7 -10L-16 -14L-15 -8L-8 -5Q-2 0 6 -4Q11 -8 11 -15A5 5 0 0 0 1.5 -15.5Q-2 -14 -7 -10Z"
    />
    <path class="breast" d="M-8 -5Q-2 0 6 -4Q11 -8 11 -14L4 -14Z"/>
    <path class="cheek" d="M2 -15H11Q11 -12 10 -10Q4 -9 2 -15Z"/>
    <path class="cap" d="M1.5 -15.3A5 5 0 0 1 11 -15.3Z"/>
    <path class="wing" d="M3 -12Q-3 -14 -11 -7Q-2 -4 2 -7Q4 -9 3 -12Z"/>
    <path class="flash" d="M-1 -11L-0.5 -7.5M-4 -10L-3.5 -7.5M-13.5 -10.5L-10.5 -8.7"/>
    <path class="beak" d="M10.5 -16.2L15.5 -14.5L10.8 -13.2Z"/>
    <circle class="eye" cx="7.5" cy="-15.2" r="1.1"/>
  </g>
}

pub view BirdIcon(species: Species) {
  <svg class="bird-icon" viewBox="-17 -22 34 23" aria-hidden="true"><Bird species={species}/></svg>
}
