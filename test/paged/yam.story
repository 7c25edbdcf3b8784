variable yam: no, yes
== market
Market.
* Buy a yam -> road
    set yam to yes
* Walk on -> road
== road
Road.
* Take the bus -> bus
* Take the canoe -> canoe
== bus
Bus.
-> home
== canoe
Canoe.
* Paddle -> home
* Stand up -> lagoon
== lagoon
Lagoon.
== home
{if yam}You eat.{else}You go hungry.{end}
