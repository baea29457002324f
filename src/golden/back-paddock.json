{"map":"name: Back Paddock\nwind: NW 25\nmargin: 10\ncrew: Grader, 2\ncrew: Rakehoes, 6\nmap:\n=========\n=*\"%T..H=\n=.%TT%..=\n=~~=.H.@S\n=========\n","stretches":[{"crew":0,"cells":[{"x":5,"y":1},{"x":5,"y":2},{"x":5,"y":3}],"retreat":[{"x":6,"y":3},{"x":7,"y":3}]},{"crew":1,"cells":[{"x":4,"y":3},{"x":4,"y":2}],"retreat":[]},{"crew":0,"cells":[{"x":6,"y":1}],"retreat":[{"x":6,"y":2},{"x":7,"y":2},{"x":7,"y":3}]}]}
