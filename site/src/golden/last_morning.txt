day 1: fuss over make_bed, for 15 cookies, gains 180 s
day 1: the chores take 2070 s, and Nanny saves 160 s from find_sock to make_bed
day 2: office in the kitchen, for 60 cookies, gains 40 s
day 2: the chores take 1950 s, and Nanny saves 40 s from hush_peacocks to wake_cow
day 3: the chores take 1910 s, and Nanny saves 140 s from choose_story to gather_down
day 4: the chores take 1770 s, and Nanny saves 10 s from tune_harp to wake_cow
day 5: wake_cow waits for draw_curtains, for 80 cookies, gains 1710 s
day 5: fuss over milk_cow, for 15 cookies, gains 180 s
day 5: the chores take 3650 s, and Nanny saves 210 s from find_teddy to milk_cow
day 6: the chores take 3440 s, and Nanny saves 150 s from heat_bath to evict_monsters
day 7: office in the kitchen, for 120 cookies, gains 480 s
day 7: the chores take 3770 s, and Nanny saves 140 s from sing_lullaby to warm_milk
day 8: fuss over milk_cow, for 60 cookies, gains 200 s
day 8: the chores take 3830 s, and Nanny saves 155 s from bathe_king to milk_cow
day 9: office in the laundry, for 60 cookies, gains 360 s
day 9: the chores take 4035 s, and Nanny saves 120 s from catch_king to draw_curtains
day 10: the chores take 3915 s, and Nanny saves 120 s from catch_king to dry_sheets
day 11: the chores take 3795 s, and Nanny saves 120 s from light_stove to taste_milk
day 12: office in the kitchen, for 180 cookies, gains 480 s
day 12: the chores take 4155 s, and Nanny saves 90 s from gather_down to wash_sheets
day 13: the chores take 4065 s, and Nanny saves 20 s from wake_cow to make_bed
day 14: fuss over milk_cow, for 150 cookies, gains 240 s
day 14: the chores take 4285 s
day 15: the chores take 4285 s
day 16: the chores take 4285 s
day 17: find_glasses waits for button_pajamas, for 200 cookies, gains 815 s
day 17: the chores take 5100 s, and Nanny saves 450 s from wash_sheets to catch_king
day 18: office in the library, for 60 cookies, gains 480 s
day 18: fuss over find_sock, for 30 cookies, gains 0 s
day 18: the chores take 5130 s, and Nanny saves 420 s from stuff_pillows to bathe_king
day 19: office in the bathroom, for 60 cookies, gains 480 s
day 19: the chores take 5190 s, and Nanny saves 300 s from wash_sheets to choose_story
day 20: the chores take 4890 s, and Nanny saves 135 s from make_bed to read_story
day 21: the chores take 4755 s, and Nanny saves 45 s from pump_water to wash_sheets
day 22: the chores take 4710 s, and Nanny saves 15 s from read_story to sing_lullaby
day 23: hush_peacocks waits for taste_milk, for 360 cookies, gains 1980 s
day 23: the chores take 6675 s, and Nanny saves 360 s from choose_story to hush_peacocks
day 24: fuss over find_teddy, for 15 cookies, gains 0 s
day 24: office in the garden, for 60 cookies, gains 360 s
day 24: the chores take 6675 s, and Nanny saves 240 s from bathe_king to tune_harp
day 25: office in the bedroom, for 60 cookies, gains 600 s
day 25: fuss over catch_king, for 30 cookies, gains 0 s
day 25: the chores take 7035 s, and Nanny saves 330 s from catch_king to stuff_pillows
day 26: the chores take 6705 s, and Nanny saves 60 s from dry_sheets to muffle_bell
day 27: the chores take 6645 s
day 28: the chores take 6645 s
day 29: the chores take 6645 s
day 30: office in the bedroom, for 120 cookies, gains 510 s
day 30: fuss over tune_harp, for 30 cookies, gains 180 s
the jar has 471 cookies
