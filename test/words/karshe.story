variable doya: no, yes
the end: {ƘARSHE}
== kasuwa
Ka isa kasuwa.
* Sayi doya -> gida
    set doya to yes
== gida
{if doya}Ka ci doya.{end}
