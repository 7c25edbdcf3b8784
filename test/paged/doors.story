== gate
A gate.
-> hall
== hall
Six doors.
* Door A -> yard
* Door B -> yard
* Door C -> yard
* Door D -> yard
* Door E -> yard
* Door F -> yard
== yard
A yard.
