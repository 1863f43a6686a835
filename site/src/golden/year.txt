february: won on day 28 with 60 decrees, and 392 cookies left
  afternoons: 2880 2550 4170 4950 5550 5070 5820 6090 6570 6310 5680 8130 8880 10140 11780 10670 11600 10520 12570 13450 7270 13800 15000 15660 17090 10100 17840 19070
  day 5: the Queen saves 2130 s, since light_stove no longer waits for draw_curtains
  day 10: the Queen saves 2820 s, since gather_down no longer waits for button_pajamas
  day 15: the Queen saves 3570 s, since wake_cow no longer waits for button_pajamas
  day 20: the Queen saves 5760 s, since light_stove no longer waits for evict_monsters
  day 25: the Queen saves 6570 s, since wash_sheets no longer waits for taste_milk

march: won on day 25 with 56 decrees, and 394 cookies left
  afternoons: 1890 3550 4330 4660 4960 4360 4660 4450 5210 5290 5690 8120 8960 10490 9770 11120 11120 11380 12370 12160 14250 15630 14520 17040 18720
  day 5: the Queen saves 2110 s, since light_stove no longer waits for draw_curtains
  day 10: the Queen saves 2170 s, since light_stove no longer waits for evict_monsters
  day 15: the Queen saves 4050 s, since hush_peacocks no longer waits for button_pajamas
  day 20: the Queen saves 4110 s, since pump_water no longer waits for sing_lullaby

april: won on day 24 with 52 decrees, and 369 cookies left
  afternoons: 2880 2520 4320 4710 4860 4830 5400 5370 5850 5640 6700 6560 9020 10250 11270 6010 11860 12520 13350 12630 13880 13970 14710 18670
  day 5: the Queen saves 2250 s, since pump_water no longer waits for taste_milk
  day 10: the Queen saves 2460 s, since wake_cow no longer waits for draw_curtains
  day 15: the Queen saves 5010 s, since wake_cow no longer waits for button_pajamas
  day 20: the Queen saves 5910 s, since gather_down no longer waits for taste_milk

may: won on day 28 with 62 decrees, and 355 cookies left
  afternoons: 1830 3360 3810 4440 4980 4140 4950 5310 5280 5760 6100 5820 5930 9530 11450 10910 11450 12440 12830 11660 10700 14890 15340 16030 17300 8960 17390 18500
  day 5: the Queen saves 1950 s, since light_stove no longer waits for draw_curtains
  day 10: the Queen saves 2730 s, since light_stove no longer waits for evict_monsters
  day 15: the Queen saves 5120 s, since gather_down no longer waits for button_pajamas
  day 20: the Queen saves 5010 s, since hush_peacocks no longer waits for draw_curtains
  day 25: the Queen saves 7920 s, since find_sock no longer waits for sing_lullaby

june: won on day 24 with 53 decrees, and 374 cookies left
  afternoons: 2880 2220 2360 4610 5120 4250 4850 4950 5640 6300 6040 5800 7680 10310 10160 11330 11510 12020 12390 13830 15010 13810 17740 19140
  day 5: the Queen saves 2030 s, since light_stove no longer waits for draw_curtains
  day 10: the Queen saves 2610 s, since light_stove no longer waits for evict_monsters
  day 15: the Queen saves 4320 s, since find_glasses no longer waits for draw_curtains
  day 20: the Queen saves 5010 s, since pump_water no longer waits for sing_lullaby

july: won on day 25 with 54 decrees, and 353 cookies left
  afternoons: 2130 3720 4500 4830 5190 4990 5170 5380 4750 5080 7210 6430 8320 9460 9880 9530 10790 11330 11570 15150 8230 14390 15920 17000 19200
  day 5: the Queen saves 2010 s, since light_stove no longer waits for draw_curtains
  day 10: the Queen saves 1680 s, since wake_cow no longer waits for button_pajamas
  day 15: the Queen saves 3310 s, since find_glasses no longer waits for button_pajamas
  day 20: the Queen saves 6290 s, since find_glasses no longer waits for draw_curtains

august: won on day 29 with 60 decrees, and 332 cookies left
  afternoons: 2640 1980 2100 3800 4340 3840 4080 4350 4320 5250 5100 5720 7400 6140 8570 5490 8820 9570 10560 11820 11280 12240 12340 15490 16660 9700 16270 17590 19410
  day 5: the Queen saves 1760 s, since gather_down no longer waits for button_pajamas
  day 10: the Queen saves 2250 s, since wake_cow no longer waits for button_pajamas
  day 15: the Queen saves 2850 s, since wake_cow no longer waits for catch_king
  day 20: the Queen saves 5160 s, since light_stove no longer waits for draw_curtains
  day 25: the Queen saves 6360 s, since gather_down no longer waits for taste_milk

september: won on day 25 with 49 decrees, and 316 cookies left
  afternoons: 1860 3330 3510 4170 4500 4470 4530 4800 4170 4300 6190 5410 7690 6550 8990 5910 8850 9630 9000 10110 12510 11250 12330 16230 18120
  day 5: the Queen saves 1560 s, since gather_down no longer waits for button_pajamas
  day 10: the Queen saves 1920 s, since wake_cow no longer waits for button_pajamas
  day 15: the Queen saves 2820 s, since gather_down no longer waits for sing_lullaby
  day 20: the Queen saves 4290 s, since find_glasses no longer waits for button_pajamas

october: won on day 27 with 58 decrees, and 408 cookies left
  afternoons: 1950 3760 4540 4900 5230 4840 5190 5470 5760 6800 7040 7700 8720 10310 10940 10480 9820 12480 14700 15540 8850 15540 15240 16120 17490 17960 19220
  day 5: the Queen saves 2050 s, since light_stove no longer waits for draw_curtains
  day 10: the Queen saves 2600 s, since light_stove no longer waits for evict_monsters
  day 15: the Queen saves 4240 s, since gather_down no longer waits for button_pajamas
  day 20: the Queen saves 5940 s, since gather_down no longer waits for catch_king
  day 25: the Queen saves 6040 s, since stuff_pillows no longer waits for catch_king

november: won on day 24 with 54 decrees, and 395 cookies left
  afternoons: 2970 2340 2490 4470 5100 4320 5100 5370 5160 5160 6800 8360 7100 9710 11450 10490 10760 10130 13620 12720 12870 17310 17820 18570
  day 5: the Queen saves 2130 s, since light_stove no longer waits for draw_curtains
  day 10: the Queen saves 2040 s, since gather_down no longer waits for button_pajamas
  day 15: the Queen saves 5660 s, since find_teddy no longer waits for draw_curtains
  day 20: the Queen saves 4740 s, since find_teddy no longer waits for evict_monsters

december: won on day 25 with 53 decrees, and 307 cookies left
  afternoons: 2250 3840 4170 4920 5250 4870 5440 5700 6220 5970 7110 6390 9040 9490 10450 10250 10430 11070 10950 14430 7990 14420 15740 16490 18090
  day 5: the Queen saves 2310 s, since light_stove no longer waits for draw_curtains
  day 10: the Queen saves 2410 s, since light_stove no longer waits for evict_monsters
  day 15: the Queen saves 3820 s, since gather_down no longer waits for button_pajamas
  day 20: the Queen saves 5810 s, since gather_down no longer waits for catch_king
