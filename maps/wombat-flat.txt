# The practice map. Copy this file to make an exercise of your own.
name: Wombat Flat
wind: W 20
margin: 10
crew: Grader, 2
crew: Tractor, 3
crew: Rakehoes, 6
map:
TTTTT%%%....%%TTTTTT%=....
TTT%%%.......%%TTT%%.=.SS.
~~~%..........%%%%...=.SS.
=.~~~~~..."""........=....
=.....~~~~"""""......=....
=..""""..~~~""""".........
=.""""""....."""""....H...
=""*"""""...."""""".......
=.""""""""...."""""..H....
=..""""""......""".....H..
=....""...%%..............
=........%%%%........=....
=======...%%%........=....
......=====..........=....
..........====.......=.%%.
..%%.........====@====%%%%
.%%TT%..........SSS...%TT%
%TTTTT%...............%TTT
