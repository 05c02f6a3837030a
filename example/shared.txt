# What everyone sees, unless they or their team override it.
$zone acme.test
$preview preview.acme.test  A  10.0.0.9

www.acme.test   A      10.0.0.1
www.acme.test   AAAA   fd00::1
shop.acme.test  CNAME  www.acme.test
api.acme.test   A      10.0.0.2
ads.acme.test   A      10.0.0.3
