{"month":"february","days_played":28,"decrees":[
  {"day":1,"decree":{"fuss":"make_bed"}},
  {"day":1,"decree":{"fuss":"evict_monsters"}},
  {"day":1,"decree":{"fuss":"draw_curtains"}},
  {"day":3,"decree":{"red_tape":["light_stove","draw_curtains"]}},
  {"day":3,"decree":{"fuss":"pump_water"}},
  {"day":4,"decree":{"fuss":"heat_bath"}},
  {"day":4,"decree":{"fuss":"catch_king"}},
  {"day":4,"decree":{"fuss":"button_pajamas"}},
  {"day":5,"decree":{"fuss":"light_stove"}},
  {"day":5,"decree":{"fuss":"light_stove"}},
  {"day":6,"decree":{"red_tape":["gather_down","button_pajamas"]}},
  {"day":6,"decree":{"fuss":"gather_down"}},
  {"day":6,"decree":{"fuss":"stuff_pillows"}},
  {"day":7,"decree":{"fuss":"inspect_pillows"}},
  {"day":7,"decree":{"fuss":"stuff_pillows"}},
  {"day":7,"decree":{"fuss":"inspect_pillows"}},
  {"day":7,"decree":{"fuss":"make_bed"}},
  {"day":8,"decree":{"fuss":"catch_king"}},
  {"day":9,"decree":{"office":"bedroom"}},
  {"day":9,"decree":{"office":"bathroom"}},
  {"day":11,"decree":{"red_tape":["light_stove","evict_monsters"]}},
  {"day":12,"decree":{"red_tape":["wake_cow","button_pajamas"]}},
  {"day":12,"decree":{"fuss":"wake_cow"}},
  {"day":13,"decree":{"fuss":"milk_cow"}},
  {"day":13,"decree":{"fuss":"warm_milk"}},
  {"day":13,"decree":{"fuss":"taste_milk"}},
  {"day":13,"decree":{"fuss":"evict_monsters"}},
  {"day":14,"decree":{"fuss":"milk_cow"}},
  {"day":14,"decree":{"fuss":"warm_milk"}},
  {"day":14,"decree":{"office":"kitchen"}},
  {"day":15,"decree":{"fuss":"pump_water"}},
  {"day":15,"decree":{"fuss":"pump_water"}},
  {"day":15,"decree":{"fuss":"wash_sheets"}},
  {"day":15,"decree":{"fuss":"dry_sheets"}},
  {"day":15,"decree":{"fuss":"wash_sheets"}},
  {"day":16,"decree":{"red_tape":["wake_cow","catch_king"]}},
  {"day":17,"decree":{"fuss":"warm_milk"}},
  {"day":17,"decree":{"fuss":"wake_cow"}},
  {"day":17,"decree":{"fuss":"taste_milk"}},
  {"day":19,"decree":{"red_tape":["gather_down","dry_sheets"]}},
  {"day":20,"decree":{"fuss":"bathe_king"}},
  {"day":20,"decree":{"office":"laundry"}},
  {"day":20,"decree":{"fuss":"gather_down"}},
  {"day":20,"decree":{"fuss":"dry_sheets"}},
  {"day":22,"decree":{"red_tape":["wash_sheets","taste_milk"]}},
  {"day":22,"decree":{"fuss":"heat_bath"}},
  {"day":23,"decree":{"fuss":"draw_curtains"}},
  {"day":23,"decree":{"fuss":"draw_curtains"}},
  {"day":24,"decree":{"fuss":"gather_down"}},
  {"day":24,"decree":{"fuss":"bathe_king"}},
  {"day":24,"decree":{"office":"bedroom"}},
  {"day":25,"decree":{"fuss":"stuff_pillows"}},
  {"day":25,"decree":{"fuss":"inspect_pillows"}},
  {"day":25,"decree":{"fuss":"make_bed"}},
  {"day":27,"decree":{"red_tape":["heat_bath","draw_curtains"]}},
  {"day":27,"decree":{"fuss":"wash_sheets"}},
  {"day":27,"decree":{"fuss":"dry_sheets"}},
  {"day":28,"decree":{"fuss":"heat_bath"}},
  {"day":28,"decree":{"fuss":"bathe_king"}},
  {"day":28,"decree":{"fuss":"catch_king"}}
]}
