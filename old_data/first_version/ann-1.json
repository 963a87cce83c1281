{"number":1,"cutoff":"2027-03-01T12:00:00.000Z","issued_at":"2027-03-01T12:00:14.329Z","length":10,"size":10,"left_out":5,"sections":[{"topic":"news","weight":1,"items":[{"post":"0668a13e0a7500567b2736dd75292e5d","title":"news1","writer":"root","discussion":0,"essential":false,"carried":false},{"post":"0668a13e0a94406adc6a88dbcd2642a1","title":"news2","writer":"root","discussion":0,"essential":false,"carried":false},{"post":"0668a13e0ab38074e9e8a364e94612e1","title":"news3","writer":"root","discussion":0,"essential":false,"carried":false}],"left_out":2,"owed":0.333333},{"topic":"art","weight":1,"items":[{"post":"0668a13e0b3468fda097074839a2c08c","title":"art2","writer":"root","discussion":1,"essential":false,"carried":false},{"post":"0668a13e0b15289c782d658194b59496","title":"art1","writer":"root","discussion":0,"essential":false,"carried":false},{"post":"0668a13e0b4fc08b6967e7d62d4d9494","title":"art3","writer":"root","discussion":0,"essential":false,"carried":false}],"left_out":2,"owed":0.333333},{"topic":"sport","weight":1,"items":[{"post":"0668a13e0bad80729fa3955db3d60e2c","title":"sport1","writer":"root","discussion":0,"essential":false,"carried":false},{"post":"0668a13e0bc8d8976a676afed2b065e6","title":"sport2","writer":"root","discussion":0,"essential":false,"carried":false},{"post":"0668a13e0be4307441f9cf61b4265c2e","title":"sport3","writer":"root","discussion":0,"essential":false,"carried":false},{"post":"0668a13e0c0370a8a85896692f294e18","title":"sport4","writer":"root","discussion":0,"essential":false,"carried":false}],"left_out":1,"owed":-0.666666}]}