day 1: fuss over inspect_pillows, for 15 cookies, gains 360 s
day 1: fuss over evict_monsters, for 15 cookies, gains 360 s
day 1: fuss over draw_curtains, for 15 cookies, gains 360 s
day 1: the chores take 2970 s, and Nanny saves 330 s from find_sock to inspect_pillows
day 2: the chores take 2640 s, and Nanny saves 330 s from hush_peacocks to evict_monsters
day 3: hush_peacocks waits for draw_curtains, for 80 cookies, gains 1500 s
day 3: the chores take 3810 s, and Nanny saves 360 s from choose_story to hush_peacocks
day 4: fuss over muffle_bell, for 30 cookies, gains 360 s
day 4: fuss over gather_down, for 30 cookies, gains 360 s
day 4: the chores take 4170 s, and Nanny saves 390 s from find_teddy to gather_down
day 5: fuss over muffle_bell, for 60 cookies, gains 600 s
day 5: the chores take 4380 s, and Nanny saves 630 s from milk_cow to muffle_bell
day 6: fuss over hush_peacocks, for 15 cookies, gains 180 s
day 6: fuss over hush_peacocks, for 30 cookies, gains 300 s
day 6: fuss over gather_down, for 30 cookies, gains 300 s
day 6: the chores take 4530 s, and Nanny saves 300 s from heat_bath to draw_curtains
day 7: fuss over stuff_pillows, for 15 cookies, gains 180 s
day 7: fuss over make_bed, for 15 cookies, gains 180 s
day 7: fuss over stuff_pillows, for 30 cookies, gains 300 s
day 7: fuss over inspect_pillows, for 30 cookies, gains 300 s
day 7: the chores take 5190 s, and Nanny saves 280 s from bathe_king to hush_peacocks
day 8: fuss over tune_harp, for 15 cookies, gains 180 s
day 8: fuss over sing_lullaby, for 15 cookies, gains 180 s
day 8: fuss over tune_harp, for 30 cookies, gains 300 s
day 8: fuss over sing_lullaby, for 30 cookies, gains 300 s
day 8: the chores take 5870 s, and Nanny saves 270 s from warm_milk to stuff_pillows
day 9: office in the bedroom, for 60 cookies, gains 600 s
day 9: the chores take 6200 s, and Nanny saves 240 s from catch_king to tune_harp
day 10: the chores take 5960 s, and Nanny saves 240 s from catch_king to sing_lullaby
day 11: gather_down waits for button_pajamas, for 200 cookies, gains 2820 s
day 11: fuss over heat_bath, for 30 cookies, gains 360 s
day 11: the chores take 8900 s, and Nanny saves 480 s from wash_sheets to heat_bath
day 12: fuss over bathe_king, for 30 cookies, gains 360 s
day 12: fuss over catch_king, for 30 cookies, gains 360 s
day 12: fuss over button_pajamas, for 30 cookies, gains 360 s
day 12: fuss over bathe_king, for 60 cookies, gains 600 s
day 12: the chores take 10100 s, and Nanny saves 900 s from dry_sheets to bathe_king
day 13: fuss over make_bed, for 30 cookies, gains 300 s
day 13: fuss over evict_monsters, for 30 cookies, gains 300 s
day 13: fuss over draw_curtains, for 30 cookies, gains 300 s
day 13: fuss over catch_king, for 60 cookies, gains 600 s
day 13: the chores take 10700 s, and Nanny saves 690 s from tune_harp to catch_king
day 14: fuss over button_pajamas, for 60 cookies, gains 600 s
day 14: office in the bathroom, for 60 cookies, gains 480 s
day 14: fuss over tune_harp, for 75 cookies, gains 480 s
day 14: the chores take 11570 s, and Nanny saves 360 s from sing_lullaby to button_pajamas
day 15: fuss over pump_water, for 15 cookies, gains 180 s
day 15: fuss over pump_water, for 30 cookies, gains 300 s
day 15: fuss over pump_water, for 75 cookies, gains 480 s
day 15: office in the garden, for 60 cookies, gains 360 s
day 15: the chores take 12530 s, and Nanny saves 400 s from light_stove to tune_harp
day 16: fuss over heat_bath, for 30 cookies, gains 300 s
day 16: the chores take 12430 s, and Nanny saves 130 s from stuff_pillows to pump_water
day 17: pump_water waits for taste_milk, for 360 cookies, gains 2340 s
day 17: fuss over wake_cow, for 15 cookies, gains 360 s
day 17: fuss over milk_cow, for 15 cookies, gains 360 s
day 17: fuss over warm_milk, for 15 cookies, gains 360 s
day 17: the chores take 15720 s, and Nanny saves 350 s from hush_peacocks to milk_cow
day 18: fuss over taste_milk, for 30 cookies, gains 360 s
day 18: fuss over wake_cow, for 60 cookies, gains 600 s
day 18: fuss over warm_milk, for 60 cookies, gains 600 s
day 18: fuss over taste_milk, for 60 cookies, gains 600 s
day 18: office in the kitchen, for 60 cookies, gains 480 s
day 18: the chores take 18010 s
the jar has 301 cookies
