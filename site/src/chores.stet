// The palace's chores, as they stand on January's first afternoon.
must not panic

pub const chore_count = 32
pub const wing_count = 6
pub const largest_crew = 4

// A chore is never left with nobody, and only so many servants fit round it.
pub type Crew = Int where 1 <= it <= largest_crew

pub table Wing | title: Str {
  garden       | "Garden"
  bedroom      | "Bedroom"
  library      | "Library"
  laundry      | "Laundry"
  bathroom     | "Bathroom"
  kitchen      | "Kitchen"
}

// `work` is the minutes that the chore would take one servant.
pub table Chore   | title: Str              | wing: Wing | work: u8 | first_crew: Crew {
  hush_peacocks   | "Hush the peacocks"     | :garden    | 12       | 2
  muffle_bell     | "Muffle the bell"       | :garden    | 5        | 1
  find_teddy      | "Find Teddy"            | :garden    | 16       | 2
  brush_teddy     | "Brush Teddy"           | :garden    | 5        | 1
  gather_down     | "Gather goose down"     | :garden    | 7        | 1
  stuff_pillows   | "Stuff the pillows"     | :bedroom   | 11       | 2
  inspect_pillows | "Inspect the pillows"   | :bedroom   | 5        | 1
  make_bed        | "Make the bed"          | :bedroom   | 10       | 2
  evict_monsters  | "Evict the monsters"    | :bedroom   | 5        | 1
  light_lamp      | "Light the night-light" | :bedroom   | 4        | 1
  draw_curtains   | "Draw the curtains"     | :bedroom   | 4        | 1
  find_glasses    | "Find the spectacles"   | :library   | 4        | 1
  choose_story    | "Choose a story"        | :library   | 10       | 2
  read_story      | "Read the story"        | :library   | 6        | 1
  tune_harp       | "Tune the harp"         | :library   | 8        | 2
  sing_lullaby    | "Sing the lullaby"      | :library   | 8        | 2
  pump_water      | "Pump the water"        | :laundry   | 8        | 2
  wash_sheets     | "Wash the sheets"       | :laundry   | 10       | 2
  dry_sheets      | "Dry the sheets"        | :laundry   | 12       | 2
  find_sock       | "Find the other sock"   | :laundry   | 12       | 2
  iron_pajamas    | "Iron the pajamas"      | :laundry   | 5        | 1
  heat_bath       | "Heat the bath"         | :bathroom  | 10       | 2
  muster_ducks    | "Muster the ducks"      | :bathroom  | 5        | 1
  bathe_king      | "Bathe the King"        | :bathroom  | 14       | 2
  catch_king      | "Catch the King"        | :bathroom  | 15       | 3
  button_pajamas  | "Button the pajamas"    | :bathroom  | 4        | 1
  wake_cow        | "Wake the cow"          | :kitchen   | 6        | 1
  milk_cow        | "Milk the cow"          | :kitchen   | 15       | 2
  light_stove     | "Light the stove"       | :kitchen   | 8        | 2
  fetch_honey     | "Fetch the honey"       | :kitchen   | 9        | 1
  warm_milk       | "Warm the milk"         | :kitchen   | 14       | 2
  taste_milk      | "Taste the milk"        | :kitchen   | 4        | 1
}

pub fn Wing.chores(self) -> List<Chore> { Chore.all.filter(chore => chore.wing == self) }

// What each chore waits for before the King has decreed anything.
pub table customary_needs(chore: Chore) -> List<Chore> {
  :muffle_bell     => [:hush_peacocks]
  :brush_teddy     => [:find_teddy]
  :stuff_pillows   => [:gather_down]
  :inspect_pillows => [:stuff_pillows]
  :make_bed        => [:inspect_pillows, :dry_sheets]
  :evict_monsters  => [:make_bed]
  :draw_curtains   => [:evict_monsters, :light_lamp]
  :choose_story    => [:find_glasses]
  :read_story      => [:choose_story, :brush_teddy]
  :tune_harp       => [:muffle_bell]
  :sing_lullaby    => [:read_story, :tune_harp]
  :wash_sheets     => [:pump_water]
  :dry_sheets      => [:wash_sheets]
  :iron_pajamas    => [:find_sock]
  :heat_bath       => [:pump_water, :light_stove]
  :bathe_king      => [:heat_bath, :muster_ducks]
  :catch_king      => [:bathe_king]
  :button_pajamas  => [:catch_king, :iron_pajamas]
  :milk_cow        => [:wake_cow]
  :warm_milk       => [:milk_cow, :light_stove]
  :taste_milk      => [:warm_milk, :fetch_honey]
  else             => []
}

expect Chore.all.size == chore_count
expect Wing.all.size == wing_count

// The timeline draws the chores in this order, so each wing's have to be together.
expect Wing.all.flat_map(wing => wing.chores()) == Chore.all
