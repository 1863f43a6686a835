// What each decree is called, on its card and in the statute book.
import ./chores { Chore, Wing }
import ./decrees { Decree, Tape, top_level }
import ./formatting { quoted }

pub fn decree_title(decree: Decree, level: Size) -> Text {
  match decree {
    :fuss(chore) => fusses(chore)[level]
    :office(wing) => "Found the {offices(wing)[level]}"
    :red_tape(tape) => tape_title(tape)
  }
}

pub fn tape_title(tape: Tape) -> Text { "{quoted(tape.chore)} shall wait for {quoted(tape.need)}" }

pub table offices(wing: Wing) -> [Str; top_level] {
  :garden   => ["Office of Quiet Birds", "Bureau of Hedges", "Ministry of Mud"]
  :bedroom  => ["Office of Plumpness", "Board of Tucking In", "Ministry of Under the Bed"]
  :library  => ["Office of Endings", "Committee on Why", "Ministry of But Why"]
  :laundry  => ["Office of Missing Socks", "Tribunal of Itchy Labels", "Ministry of Lint"]
  :bathroom => ["Office of Bubbles", "Inspectorate of Ears", "Admiralty of Ducks"]
  :kitchen  => ["Office of Milk Affairs", "Court of the Right Cup", "Ministry of Crumbs"]
}

table fusses(chore: Chore) -> [Str; top_level] {
  :hush_peacocks   => ["Hush each peacock by name", "Let the peacocks reply", "Hush the echoes too"]
  :muffle_bell     => ["Knit the bell a hat", "Ring it, to test the hat", "Apologize to the bell"]
  :find_teddy      => ["Look in the wrong places first", "Drain the moat", "Question the hedgehogs"]
  :brush_teddy     => ["Require a hundred strokes", "Part his fur the other way", "Brush one hair at a time"]
  :gather_down     => ["Ask each goose nicely", "Give the geese receipts", "Wait for it to fall off"]
  :stuff_pillows   => ["Count the feathers", "Remove the pointy ones", "Have all feathers face north"]
  :inspect_pillows => ["Require a second pillow inspection", "Inspect the inspectors", "Make both sides cold"]
  :make_bed        => ["Search the mattress for peas", "Build a fort first", "Unmake it, to be sure"]
  :evict_monsters  => ["Give the monsters written notice", "Hear their appeal", "Help them pack"]
  :light_lamp      => ["Audition the candles", "Approve every shadow", "Use only volunteer fireflies"]
  :draw_curtains   => ["Say goodbye to each cloud", "Draw them in crayon first", "Get the sun's consent"]
  :find_glasses    => ["Check all foreheads", "Polish each lens twice", "Find spectacles to find them with"]
  :choose_story    => ["Consider every book", "Take out the scary parts", "No, the other dragon one"]
  :read_story      => ["Do all the voices", "Take questions on each page", "Again!"]
  :tune_harp       => ["Name every string", "Let the King help", "Tune it to the cat"]
  :sing_lullaby    => ["Add a verse about diggers", "Count the sheep in person", "Sing it backward as well"]
  :pump_water      => ["Use the small bucket", "Use a teacup", "Send back any water that's too wet"]
  :wash_sheets     => ["Wash each side separately", "Wash the soap first", "Pop the bubbles by hand"]
  :dry_sheets      => ["Sort the pegs by rank", "Wait for a nicer breeze", "Dry them by blowing"]
  :find_sock       => ["Put up posters", "Interview the first sock", "Hold a public inquiry"]
  :iron_pajamas    => ["Iron around the bunnies", "Iron the insides", "Put the best wrinkles back"]
  :heat_bath       => ["Test it with three elbows", "Too hot! Start over", "Too cold! Start over"]
  :muster_ducks    => ["Call the roll", "Inspect the fleet", "Knight every duck"]
  :bathe_king      => ["Announce each toe", "Require a bubble beard", "Reenact a naval battle"]
  :catch_king      => ["Grant the King a head start", "Pursuers must hop", "Declare the floor lava"]
  :button_pajamas  => ["Salute each button", "Try the head in the armhole", "The King will do it HIMSELF"]
  :wake_cow        => ["Wake her only by whispering", "Allow her to snooze", "Ask about her dreams"]
  :milk_cow        => ["Warm all hands first", "Curtsy between squirts", "Fetch a spottier cow"]
  :light_stove     => ["Sort the logs by length", "Ban matches", "Send for a dragon"]
  :fetch_honey     => ["Thank every bee", "Sign a treaty with their queen", "Carry it by the thimble"]
  :warm_milk       => ["Stir only to the left", "Remove the skin, with honors", "Warm it by hugging"]
  :taste_milk      => ["Get a second opinion", "Use the blue cup", "No, the OTHER blue cup"]
}
