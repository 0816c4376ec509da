// A score, as a row of three jars.
import ./game { Jars }

pub view JarRow(full: Jars) {
  <svg class="jars" viewBox="0 0 72 26" role="img" aria-label="{full} of 3 jars">
    for jar in 0..3 {
      <g transform="translate({jar * 24} 0)" class.full={jar < full}>
        <path class="glass" d="M7 6h10v2q4 1 4 5v8q0 4-4 4H7q-4 0-4-4v-8q0-4 4-5z"/>
        <rect class="lid" x="5" y="1.5" width="14" height="4.5" rx="1.5"/>
        <path class="shine" d="M6.5 13v7"/>
      </g>
    }
  </svg>
}
