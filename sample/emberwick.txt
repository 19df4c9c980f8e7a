note: Scraps of Emberwick Isle, a made-up game, to try the program on.

tile: ~ blue water
tile: : yellow sand
tile: . green grass
tile: T lime tree
tile: * pink flowers
tile: o gray boulder
tile: ^ white mountain
tile: = brown road
tile: # gray wall
tile: + orange door
tile: , yellow wheat
tile: H orange planks
tile: A purple shrine
tile: S white statue
tile: F cyan fountain
tile: W purple wizard
tile: C red cave
tile: L red lighthouse
tile: _ gray flagstones
tile: % red lava
tile: $ yellow chest

scrap: Village fountain
version: 1.0
source: Mira's guild photo, May 2004
...=....*....
o..=======S==
.....T....=..
..###.###.=..
..#+#.#??.=..
*..========..
...=..F...=..
,,.=......=.T

scrap: Forest shrine
version: 1.0
source: fan site header, saved by Oskar
????~~~~~~~~~
~~~~~::::~~~~
~~~::..T.:::~
~~:..TT.TT..:
~~:.TTT*TTT..
~:..TT.A.TT..
~:...TT=TT...
~~:....=....*
~~:.o..======

scrap: Lighthouse
version: 1.0
source: Tobbe's fishing log
??~~~~~~~~~~
??~~~o~~~~~~
~~~~~~~:L:~~
:::~~~::.:~~
...::::..:~~
T.......:~~~
*..###..:~~~
...#W#...:~~

scrap: Old ford
version: 1.0
source: bug report 212, 'stuck in river'
.=.~~....*..
.=..~..o....
==..~~......
.====~======
.....~..T...
*...~~.....T
...~~?.o..TT
..~~.....TT*

scrap: South pier
version: 1.0
source: forum avatar of saltydog
======..o....
.F...=......~
.....=.T...~~
###..=....~~.
+.#..=.o..~..
###..=...:~:.
:::::H:::~???
~~~~~H~~~~???

scrap: Cave mouth
version: 1.0
source: magazine preview, page 41
~~~~~~~~~~~~~
~::::::~~~~~~
:..^^..:::~~~
^^^^^^^...:::
^^C^^^^^.T...
^^?^~^^...T..
..=.~~....*..
..=..~..o....
===..~~......

scrap: Wheat fields
version: 1.0
source: Mira's harvest festival album
~~:...#+#.#+
~~:.*..=====
~:.....,..F.
~:.,,,.=....
~:.,,,.=.###
~~:,,,.==+.#
~~~::....###
????~:::::::
????~~~~~~~~

scrap: Crossroads statue
version: 1.0
source: Oskar's duel screenshot
T..::::..^^^^
TT......^^^C^
TT..o....^^=^
T.....T....=.
...*?......=.
=====S======.
T....=?....==
.###.=..T....
.#+#.=....*..

scrap: Wizard's hut
version: 1.0
source: walkthrough, step 9
.T.......:~~~
.*..###..:~~~
....#W#...:~~
....#+#.T.:~~
======....:~~
T.....o..:~~~
...TT....????
..TTTT.*:????
.TT*TT..:????

scrap: North shore
version: 1.0
source: loading screen
~~~~~~~~~~~~~
:~~~~~~~~~~::
.:::~~~~:::..
TT..::::..^^^
TTT......^^^C
.TT..o....^^=
TT.....T....=

scrap: River mouth
version: 1.0
source: Tobbe's fishing log
...*...~~....
.o....~~..o..
.....~~.....T
T...~~..*....
...~~....A...
o..~..T....o.
..:~:....::::
::~~~::::~~~~
???~~~~~~~~~~

scrap: East wood
version: 1.0
source: bot report, names blurred
.....TT....????
.o..TTTT.*:????
...?T*TT..:~~~~
....TTT..:~~o~~
A.......:~~~~~~
..o..:::~~~~~~~
:::::~~~~~~~~~~
~~~~~~~o~~~~~~~
~~~~~~~~~~~~~~~

scrap: New bridge
version: 2.0
source: patch notes for 2.0
^^=^~^^...T..
..=.~~....*..
..=..~..o....
===.?~~......
..====H======
......~......
.*...~~.....T
....~~..o..TT

scrap: Farewell party
version: 2.0
source: the last night, by Mira
....T....=...
.###.###.=..T
.#+#.#+#.=...
..=??=====..o
..=..S.?.=...
,.=...?..=.T.
,.=.###..=...
,.==+.#..=.o.

scrap: Unmarked dungeon
version: 2.0
source: unknown; it may not be on the island at all
%%%%%%%%
%%____%%
%__$?__%
%%____%%
%%%__%%%
