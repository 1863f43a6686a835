{"days_played":29,"decrees":[
  {"day":1,"decree":{"fuss":"make_bed"}},
  {"day":2,"decree":{"office":"kitchen"}},
  {"day":5,"decree":{"red_tape":["wake_cow","draw_curtains"]}},
  {"day":5,"decree":{"fuss":"milk_cow"}},
  {"day":7,"decree":{"office":"kitchen"}},
  {"day":8,"decree":{"fuss":"milk_cow"}},
  {"day":9,"decree":{"office":"laundry"}},
  {"day":12,"decree":{"office":"kitchen"}},
  {"day":14,"decree":{"fuss":"milk_cow"}},
  {"day":17,"decree":{"red_tape":["find_glasses","button_pajamas"]}},
  {"day":18,"decree":{"office":"library"}},
  {"day":18,"decree":{"fuss":"find_sock"}},
  {"day":19,"decree":{"office":"bathroom"}},
  {"day":23,"decree":{"red_tape":["hush_peacocks","taste_milk"]}},
  {"day":24,"decree":{"fuss":"find_teddy"}},
  {"day":24,"decree":{"office":"garden"}},
  {"day":25,"decree":{"office":"bedroom"}},
  {"day":25,"decree":{"fuss":"catch_king"}},
  {"day":30,"decree":{"office":"bedroom"}},
  {"day":30,"decree":{"fuss":"tune_harp"}}
]}
