// The save that the scripts start from.
import { readFileSync } from "node:fs"

const won_february = readFileSync("site/src/golden/won_february.json", "utf8")

// It's won on day 28. With fewer than 27 days it still lists later decrees, and so is damaged.
export const february_after = days => won_february.replace(`"days_played":28`, `"days_played":${days}`)
