{"next_id":33,"many_visits":true,"lines":[
  {"id":1,"depth":0,"content":{"type":"speech","speaker":"Marta","text":"Welcome to the Drowned Rat. Mind the step.","reveals":[],"mentions":[]}},
  {"id":2,"depth":1,"content":{"type":"speech","speaker":"Marta","text":"What will it be?","reveals":[],"mentions":[]}},
  {"id":3,"depth":2,"content":{"type":"reply","text":"An ale, and have one yourself.","requires":{"paid":false},"sets":{"paid":true},"reveals":[],"mentions":[]}},
  {"id":4,"depth":3,"content":{"type":"speech","speaker":"Marta","text":"Kind of you. It's been grim here since Morwen went missing.","reveals":["Morwen"],"mentions":[]}},
  {"id":5,"depth":4,"content":{"type":"jump","target":2}},
  {"id":6,"depth":2,"content":{"type":"reply","text":"Any work going?","requires":{"paid":true,"hired":false},"sets":{},"reveals":[],"mentions":[]}},
  {"id":7,"depth":3,"content":{"type":"speech","speaker":"Marta","text":"For a friend of the house, there might be.","reveals":[],"mentions":[]}},
  {"id":8,"depth":4,"content":{"type":"reply","text":"Is it about Morwen?","requires":{},"sets":{},"reveals":[],"mentions":["Morwen"]}},
  {"id":9,"depth":5,"content":{"type":"speech","speaker":"Marta","text":"It is. Find her, and you'll never pay for a drink again.","reveals":[],"mentions":[]}},
  {"id":10,"depth":6,"content":{"type":"reply","text":"I'll do it.","requires":{},"sets":{"hired":true},"reveals":[],"mentions":[]}},
  {"id":11,"depth":7,"content":{"type":"jump","target":2}},
  {"id":12,"depth":6,"content":{"type":"reply","text":"Let me think.","requires":{},"sets":{},"reveals":[],"mentions":[]}},
  {"id":13,"depth":7,"content":{"type":"jump","target":2}},
  {"id":14,"depth":2,"content":{"type":"reply","text":"Who's that singing?","requires":{},"sets":{},"reveals":[],"mentions":[]}},
  {"id":15,"depth":3,"content":{"type":"speech","speaker":"Bard","text":"Only Pip, friend. Care for a song?","reveals":[],"mentions":[]}},
  {"id":16,"depth":4,"content":{"type":"reply","text":"Play me something local.","requires":{},"sets":{},"reveals":[],"mentions":[]}},
  {"id":17,"depth":5,"content":{"type":"speech","speaker":"Bard","text":"Oh, the old mill turns when the river's dry...","reveals":["mill"],"mentions":[]}},
  {"id":18,"depth":6,"content":{"type":"reply","text":"Did Morwen go to the mill?","requires":{"hired":true},"sets":{},"reveals":[],"mentions":["Morwen","mill"]}},
  {"id":19,"depth":7,"content":{"type":"speech","speaker":"Bard","text":"You didn't hear it from me. Take a lantern.","reveals":[],"mentions":[]}},
  {"id":20,"depth":6,"content":{"type":"reply","text":"Lovely. Excuse me.","requires":{},"sets":{},"reveals":[],"mentions":[]}},
  {"id":21,"depth":7,"content":{"type":"jump","target":2}},
  {"id":22,"depth":4,"content":{"type":"reply","text":"You sing like a goat.","requires":{},"sets":{"rude":true},"reveals":[],"mentions":[]}},
  {"id":23,"depth":5,"content":{"type":"speech","speaker":"Marta","text":"That's my nephew. Nobody leaves until he's had an apology.","reveals":[],"mentions":[]}},
  {"id":24,"depth":6,"content":{"type":"jump","target":2}},
  {"id":25,"depth":2,"content":{"type":"reply","text":"I'm sorry, Pip.","requires":{"rude":true},"sets":{"rude":false},"reveals":[],"mentions":[]}},
  {"id":26,"depth":3,"content":{"type":"speech","speaker":"Bard","text":"Goats have very fine voices.","reveals":[],"mentions":[]}},
  {"id":27,"depth":4,"content":{"type":"jump","target":2}},
  {"id":28,"depth":2,"content":{"type":"reply","text":"Goodnight.","requires":{"rude":false},"sets":{},"reveals":[],"mentions":[]}},
  {"id":29,"depth":3,"content":{"type":"speech","speaker":"Marta","text":"Mind the step.","reveals":[],"mentions":[]}},
  {"id":30,"depth":2,"content":{"type":"reply","text":"I found Morwen.","requires":{"found":true},"sets":{},"reveals":[],"mentions":["Morwen"]}},
  {"id":31,"depth":3,"content":{"type":"speech","speaker":"Marta","text":"Bless you.","reveals":[],"mentions":[]}},
  {"id":32,"depth":0,"content":{"type":"event","text":"Finds Morwen","requires":{"hired":true},"sets":{"found":true},"reveals":[]}}
]}
