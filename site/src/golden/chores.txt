hush_peacocks (garden): 12 min, crew of 2, 750 s to spare, after []
muffle_bell (garden): 5 min, crew of 1, 750 s to spare, after [hush_peacocks]
find_teddy (garden): 16 min, crew of 2, 510 s to spare, after []
brush_teddy (garden): 5 min, crew of 1, 510 s to spare, after [find_teddy]
gather_down (garden): 7 min, crew of 1, 0 s to spare, after []
stuff_pillows (bedroom): 11 min, crew of 2, 0 s to spare, after [gather_down]
inspect_pillows (bedroom): 5 min, crew of 1, 0 s to spare, after [stuff_pillows]
make_bed (bedroom): 10 min, crew of 2, 0 s to spare, after [inspect_pillows, dry_sheets]
evict_monsters (bedroom): 5 min, crew of 1, 0 s to spare, after [make_bed]
light_lamp (bedroom): 4 min, crew of 1, 1410 s to spare, after []
draw_curtains (bedroom): 4 min, crew of 1, 0 s to spare, after [evict_monsters, light_lamp]
find_glasses (library): 4 min, crew of 1, 750 s to spare, after []
choose_story (library): 10 min, crew of 2, 750 s to spare, after [find_glasses]
read_story (library): 6 min, crew of 1, 510 s to spare, after [choose_story, brush_teddy]
tune_harp (library): 8 min, crew of 2, 750 s to spare, after [muffle_bell]
sing_lullaby (library): 8 min, crew of 2, 510 s to spare, after [read_story, tune_harp]
pump_water (laundry): 8 min, crew of 2, 150 s to spare, after []
wash_sheets (laundry): 10 min, crew of 2, 150 s to spare, after [pump_water]
dry_sheets (laundry): 12 min, crew of 2, 150 s to spare, after [wash_sheets]
find_sock (laundry): 12 min, crew of 2, 990 s to spare, after []
iron_pajamas (laundry): 5 min, crew of 1, 990 s to spare, after [find_sock]
heat_bath (bathroom): 10 min, crew of 2, 390 s to spare, after [pump_water, light_stove]
muster_ducks (bathroom): 5 min, crew of 1, 630 s to spare, after []
bathe_king (bathroom): 14 min, crew of 2, 390 s to spare, after [heat_bath, muster_ducks]
catch_king (bathroom): 15 min, crew of 3, 390 s to spare, after [bathe_king]
button_pajamas (bathroom): 4 min, crew of 1, 390 s to spare, after [catch_king, iron_pajamas]
wake_cow (kitchen): 6 min, crew of 1, 420 s to spare, after []
milk_cow (kitchen): 15 min, crew of 2, 420 s to spare, after [wake_cow]
light_stove (kitchen): 8 min, crew of 2, 390 s to spare, after []
fetch_honey (kitchen): 9 min, crew of 1, 1110 s to spare, after []
warm_milk (kitchen): 14 min, crew of 2, 420 s to spare, after [milk_cow, light_stove]
taste_milk (kitchen): 4 min, crew of 1, 420 s to spare, after [warm_milk, fetch_honey]
