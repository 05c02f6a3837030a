[web]
api.acme.test  A  10.1.0.2
ads.acme.test  HIDE
