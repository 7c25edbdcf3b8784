title: The Toll
== bridge
The guard holds out his hand.
* Pay him -> gate
* Wait -> bridge
== gate
The gate swings open.
-> town
== town
You are home.
