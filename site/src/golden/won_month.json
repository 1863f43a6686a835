{"days_played":18,"decrees":[
  {"day":1,"decree":{"fuss":"inspect_pillows"}},
  {"day":1,"decree":{"fuss":"evict_monsters"}},
  {"day":1,"decree":{"fuss":"draw_curtains"}},
  {"day":3,"decree":{"red_tape":["hush_peacocks","draw_curtains"]}},
  {"day":4,"decree":{"fuss":"muffle_bell"}},
  {"day":4,"decree":{"fuss":"gather_down"}},
  {"day":5,"decree":{"fuss":"muffle_bell"}},
  {"day":6,"decree":{"fuss":"hush_peacocks"}},
  {"day":6,"decree":{"fuss":"hush_peacocks"}},
  {"day":6,"decree":{"fuss":"gather_down"}},
  {"day":7,"decree":{"fuss":"stuff_pillows"}},
  {"day":7,"decree":{"fuss":"make_bed"}},
  {"day":7,"decree":{"fuss":"stuff_pillows"}},
  {"day":7,"decree":{"fuss":"inspect_pillows"}},
  {"day":8,"decree":{"fuss":"tune_harp"}},
  {"day":8,"decree":{"fuss":"sing_lullaby"}},
  {"day":8,"decree":{"fuss":"tune_harp"}},
  {"day":8,"decree":{"fuss":"sing_lullaby"}},
  {"day":9,"decree":{"office":"bedroom"}},
  {"day":11,"decree":{"red_tape":["gather_down","button_pajamas"]}},
  {"day":11,"decree":{"fuss":"heat_bath"}},
  {"day":12,"decree":{"fuss":"bathe_king"}},
  {"day":12,"decree":{"fuss":"catch_king"}},
  {"day":12,"decree":{"fuss":"button_pajamas"}},
  {"day":12,"decree":{"fuss":"bathe_king"}},
  {"day":13,"decree":{"fuss":"make_bed"}},
  {"day":13,"decree":{"fuss":"evict_monsters"}},
  {"day":13,"decree":{"fuss":"draw_curtains"}},
  {"day":13,"decree":{"fuss":"catch_king"}},
  {"day":14,"decree":{"fuss":"button_pajamas"}},
  {"day":14,"decree":{"office":"bathroom"}},
  {"day":14,"decree":{"fuss":"tune_harp"}},
  {"day":15,"decree":{"fuss":"pump_water"}},
  {"day":15,"decree":{"fuss":"pump_water"}},
  {"day":15,"decree":{"fuss":"pump_water"}},
  {"day":15,"decree":{"office":"garden"}},
  {"day":16,"decree":{"fuss":"heat_bath"}},
  {"day":17,"decree":{"red_tape":["pump_water","taste_milk"]}},
  {"day":17,"decree":{"fuss":"wake_cow"}},
  {"day":17,"decree":{"fuss":"milk_cow"}},
  {"day":17,"decree":{"fuss":"warm_milk"}},
  {"day":18,"decree":{"fuss":"taste_milk"}},
  {"day":18,"decree":{"fuss":"wake_cow"}},
  {"day":18,"decree":{"fuss":"warm_milk"}},
  {"day":18,"decree":{"fuss":"taste_milk"}},
  {"day":18,"decree":{"office":"kitchen"}}
]}
