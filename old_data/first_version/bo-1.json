{"number":1,"cutoff":"2027-03-01T12:00:00.000Z","issued_at":"2027-03-01T12:00:14.337Z","length":1,"size":1,"left_out":1,"sections":[{"topic":"alerts","weight":1,"items":[{"post":"0668a13e0c613001ff55d56b5ec05c14","title":"alerts1","writer":"root","discussion":0,"essential":true,"carried":false}],"left_out":1,"owed":0.000000}]}