// The sky behind the palace. The sun is on its way down to the hills, which it reaches at supper.
import ./game { supper }
import ./reign

// This goes from 0 at lunch to 1 at supper.
pub live lateness = min(1.0, F64(reign.now) / F64(supper))

pub view Sky() {
  if reign.phase == :night {
    for star in 0..70 {
      <circle
        cx={star * 397 % 1900 - 300}
        cy={star * star * 7 % 130}
        r={0.7 + F64(star % 3) * 0.4}
        fill="#fff6cf"
        stroke="none"
      />
    }
    <path d="M490 22a22 22 0 1 0 22 32a20 20 0 0 1-22-32z" fill="#fff6cf" stroke="none"/>
  } else {
    <circle
      cx={500.0 + 755.0 * @lateness}
      cy={45.0 + 110.0 * @lateness * @lateness}
      r="21"
      fill="#ffd94a"
      stroke="#fff3b088"
      stroke-width="16"
    />
    for (x, y) in [(-150, 70), (190, 88), (870, 92), (1170, 80), (1420, 60)] key x {
      <path
        d="M{x} {y} a9 9 0 0 1 4-17a15 15 0 0 1 28-5a12 12 0 0 1 19 7a8 8 0 0 1 2 15z"
        fill="#ffffffcc"
        stroke="none"
      />
    }
  }
}
