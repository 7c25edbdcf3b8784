== porch
The rain has not stopped since morning, and the gutters of Surulere are running like rivers. Your aunt has gone to the market with the only umbrella.

The radio says that the bridge is closed. The neighbours say that the radio always says so. You count your coins twice, and they come to the same both times.

Somebody has to take the letter, and there is nobody else in the house.
* Run for the bus -> bus
* Stay in -> bed
== bus
The conductor pulls you aboard.
== bed
You sleep until the rain stops.
