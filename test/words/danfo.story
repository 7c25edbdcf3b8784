the end: E don finish
turn to: abeg waka go number
== park
Danfo don full.
* Beg the conductor make e shift small -> road
* Wait make another danfo come reach -> park
== road
Go-slow no gree move.
-> house
== house
You don reach house.
