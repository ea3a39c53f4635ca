{"visits":2,"stage":"rescue","cabin":{"air":[0,0,0,0,0,44,0,0,22,0,0,0,0,0,0,0,0,0,0,0,0,0,0,0,0,0,0,0,0,0,0,0,0,0,0,0],"pouch":174,"hair":0,"sleeve":0,"hatch":0,"eaten":0,"earlier_pouches":1},"memory":{"stories":[
{"text":"My gran made plum dumplings in a blue enamel pot and let me roll them in the sugar","occasion":"aside","drop_names":[]},
{"text":"There is a wet street and a bus stop and a tabby cat asleep on top of the recycling bin","occasion":{"answer":"cook"},"drop_names":[]},
{"text":"My uncle Pete painted his fence with creosote every August while we sat on the wall and watched him","occasion":{"answer":"window"},"drop_names":[]},
{"text":"I once dropped a whole tin of green paint down the stairs of our house in Leeds","occasion":{"answer":"smell"},"drop_names":[]},
{"text":"Cheese on toast with mustard","occasion":{"answer":"table"},"drop_names":[]},
{"text":"To absent friends","occasion":{"answer":"toast"},"drop_names":[]},
{"text":"I hid in the airing cupboard with a torch and a pile of comics until somebody needed the towels","occasion":"aside","drop_names":["the airing cupboard"]},
{"text":"I have a bus ticket from the day I met Marianne and it is still in my brown wallet","occasion":{"answer":"mess"},"drop_names":["bus ticket","my brown wallet","Marianne"]}]}}
