[ann]
$address 127.0.0.2
$team web
www.acme.test  A  127.0.0.1

[bob]
$address 127.0.0.3
$team web
